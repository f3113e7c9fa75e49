// Finds the greeting above a poem and the sign-off below it. Poems say "Dear" and "Love" too, so a
// line is only set aside if it speaks to the teacher, names the poet or talks about sending a poem,
// or is in the stanza that's signed or below it. ends decides which of these guesses need a slip.
import ./envelopes { Envelope }
import ./lines { Line }
import ./phrases { after, ends_sentence, is_name, keys, mentions }
import ./spacing

pub data Letter { opening: [Line], poem: [Line], closing: [Line] }

pub fn split(all: [Line], envelope: Envelope) -> Letter {
  claim result.opening + result.poem + result.closing == all

  start = opening_size(all, envelope)
  end = start + closing_start(all[start..], envelope, was_greeted: start > 0)
  Letter { opening: all[..start], poem: all[start..end], closing: all[end..] }
}

pub fn ends_stanza(all: [Line], at: Size) -> Bool { all.get(at + 1)?.follows_gap() else true }

// The most lines that are taken as a note just because the title comes after them.
const longest_preamble = 3

fn opening_size(all: [Line], envelope: Envelope) -> Size {
  claim result <= all.size

  var size = 0
  while size < all.size and is_opening(all, size, envelope) { size += 1 }
  if size == 0 { return 0 }

  for at in size..min(size + longest_preamble + 1, all.size) {
    if is_title(all[at], envelope) and all[at].follows_gap() { return at }
    if not ends_sentence(all[at].text()) { break }
  }

  size
}

fn is_title(line: Line, envelope: Envelope) -> Bool {
  not envelope.title.is_empty() and keys(line.text()) == keys(envelope.title)
}

fn is_opening(all: [Line], at: Size, envelope: Envelope) -> Bool {
  text = all[at].text()
  if is_title(all[at], envelope) { return false }
  is_full_name = keys(text).size > 1 and is_name(keys(text), envelope.poet)
  is_full_name
    or greets_teacher(text, envelope)
    or is_class(text)
    or (is_note(text) and (at > 0 or ends_sentence(text) or ends_stanza(all, at)))
}

const salutations: List<Text> = [
  "dear", "hi", "hello", "hey", "greetings", "good morning", "good afternoon", "good evening",
]

const honorifics: List<Text> = [
  "mr", "mrs", "ms", "miss", "mx", "dr", "prof", "professor", "teacher", "sir", "madam",
]

const audiences: List<Text> = ["", "there", "all", "everyone", "class", "again"]

// Says whether the line begins by greeting the teacher or the class, whatever it goes on to say.
fn greets_teacher(text: Str, envelope: Envelope) -> Bool {
  if after(text, salutations) is some(rest) {
    return audiences.has(rest.join(" "))
      or honorifics.has(rest[0])
      or is_name(rest[..1], envelope.recipients)
  }

  // "Ms. Lee," needs no "Dear", but "Miss you," isn't a greeting.
  some([surname]) = after(text, honorifics) else return false
  is_name([surname], envelope.recipients) or (text.ends_with(",") and keys(text)[0] != "miss")
}

// Such as "Hi Ms. Lee,", but not "Hi Ms. Lee, I wrote this on the bus". The two words after an
// honorific are taken as a name.
pub fn says_only_whom_it_greets(text: Str, envelope: Envelope) -> Bool {
  rest = after(text, salutations) else []
  greets_teacher(text, envelope) and every at, word in rest {
    word == "and"
      or audiences.has(word)
      or is_name([word], envelope.recipients)
      or rest[..at + 1].last_items(3).any(each => honorifics.has(each))
  }
}

// Such as "Dear Mr. President,". The "Mr." in a recipient's name could be anyone's.
pub fn greets_no_recipient(text: Str, envelope: Envelope) -> Bool {
  after(text, salutations) is some(rest)
    and not rest.any(word => not honorifics.has(word) and is_name([word], envelope.recipients))
}

// Such as "Period 3".
pub fn is_class(text: Str) -> Bool {
  after(text, ["period", "grade", "class", "block", "english"]) is some([number])
    and number[0].is_digit()
}

const courtesies: List<Text> = [
  "hope you like",
  "hope you enjoy",
  "sorry its late",
  "sorry it is late",
  "sorry this is late",
  "let me know if",
  "let me know what you think",
  "for reading",
  "see attached",
]

const works: List<Text> = [
  "poem", "haiku", "sonnet", "revision", "version", "draft", "assignment", "submission", "homework",
  "anthology",
]

const deliveries: List<Text> = [
  "here is", "heres", "this is my", "this is the", "attached", "below", "sending", "submitting",
  "please", "revised", "changed", "fixed", "updated", "did you get", "due",
]

pub fn is_note(text: Str) -> Bool {
  mentions(text, courtesies) or (mentions(text, works) and mentions(text, deliveries))
}

const sign_offs: List<Text> = [
  "thanks", "thanks again", "thanks so much", "many thanks", "thank you", "thank you so much",
  "sincerely", "yours sincerely", "yours truly", "yours", "regards", "best", "best regards",
  "kind regards", "best wishes", "from", "by", "love", "cheers", "your student",
]

// Such as "Sincerely,", with no name after it.
pub fn is_bare_sign_off(text: Str) -> Bool { after(text, sign_offs) is some([]) }

const phone_lines: List<Text> = [
  "sent from my iphone",
  "sent from my ipad",
  "sent from my phone",
  "sent from my android",
  "sent from my galaxy",
  "sent from my samsung",
  "sent from mail for",
  "sent from outlook",
  "sent from yahoo mail",
  "get outlook for",
]

// What a line near the end of a message may be.
pub type Ending =
  | phone_line    // Sent from my iPhone
  | signed_name   // Ana, or Thanks, Ana
  | sign_off      // Thanks,
  | note          // Hope you like it!
  | other_name    // Annie, which may be the poet's nickname
  | afterthought  // Period 3, or a postscript
  | rule          // --
  | verse

pub fn ending(line: Line, envelope: Envelope) -> Ending {
  text = line.text()
  signed = after(text, sign_offs)
  if after(text, phone_lines) is not none { return :phone_line }
  if is_name(signed else keys(text), envelope.poet) { return :signed_name }
  if signed is some(rest) and (rest.is_empty() or (rest.size <= 2 and honorifics.has(rest[0]))) {
    return :sign_off
  }

  if is_note(text) { return :note }
  if is_class(text) or after(text, ["ps"]) is not none { return :afterthought }
  if text == "--" { return :rule }
  if line.words.size <= 3 and line.words.all(word => phrases.is_capitalized(word.text)) {
    :other_name
  } else {
    :verse
  }
}

fn closing_start(all: [Line], envelope: Envelope, was_greeted: Bool) -> Size {
  claim result <= all.size

  // `next` is what the line below is, or none at the end. The closing grows upward.
  var start = all.size, next: Ending? = none
  for at, line in reverse all {
    kind = ending(line, envelope)
    if kind is :verse or (next is :other_name and kind is not :sign_off) { break }
    if next is :other_name and not was_greeted { break }
    if can_begin_closing(kind, next, is_apart: at == 0 or line.follows_gap(), was_greeted) {
      start = at
    }

    next = kind
  }

  start
}

fn can_begin_closing(kind: Ending, next: Ending?, is_apart: Bool, was_greeted: Bool) -> Bool {
  match kind {
    :phone_line => true
    :signed_name | :note => is_apart
    :rule => next is :signed_name
    :sign_off => next is :signed_name or (is_apart and was_greeted)
    :other_name | :afterthought | :verse => false
  }
}

// Such as "- Ana" or "by Ana Ruiz".
pub fn is_only_name(line: Line, poet: Str) -> Bool {
  is_name(after(line.text(), ["by"]) else keys(line.text()), poet)
}

const fewest_lines_above_sign_off = 3
const most_lines_below_name = 6

// Returns the position of the stanza that's signed, which begins the sign-off whatever it says.
// `body` is all that's below the heading.
pub fn signed_stanza(body: [Line], poet: Str) -> Size? {
  // It leaves three lines of the poem, and takes at most the name, one line above and six below.
  claim if result is some(start) { 3 <= start < body.size and body.size - start <= 8 }

  first = max(body.size - 1 - most_lines_below_name, 0)
  name = first + try body[first..].find_last_where(line => is_name(keys(line.text()), poet))

  // Where every line has a blank one after it, only a wider gap starts a stanza.
  padding = spacing.padded_break(lines.join(body)) else 1
  start = try body[..name + 1].find_last_where(line => line.words[0].breaks > padding)
  if name - start <= 1 and start >= fewest_lines_above_sign_off { start } else { none }
}
