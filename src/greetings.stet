// Finds the greeting above a poem and the sign-off below it. Poems say "Dear" and "Love" too, so a
// line is only set aside if it speaks to the teacher, names the poet or talks about sending a poem,
// or is in the stanza that's signed or below it.
import ./doubts { Query }
import ./lines { Line }
import ./phrases { after, ends_sentence, is_name, keys, mentions }
import ./spacing

// What the message's headers say. The title is empty if the subject doesn't give one.
pub data Envelope { poet: Text, recipients: Text, title: Text }

pub data Letter { opening: [Line], poem: [Line], closing: [Line] }

pub fn split(all: [Line], envelope: Envelope) -> Letter {
  claim result.opening + result.poem + result.closing == all

  start = opening_size(all, envelope)
  end = start + closing_start(all[start..], envelope, was_greeted: start > 0)
  Letter { opening: all[..start], poem: all[start..end], closing: all[end..] }
}

pub fn Letter.queries(self, envelope: Envelope) -> List<Query> {
  var queries = List<Query>()
  if @opening.last() is some(above) and @poem.first() is some(first) {
    touches = not first.follows_gap() and not above.text().ends_with(":")
    is_lone_sentence =
      ends_sentence(first.text()) and first.words.size > 3 and ends_stanza(@poem, 0)
    may_hold_verse = above.was_joined() and not ends_sentence(above.text())
    if touches or is_lone_sentence or may_hold_verse { queries.push(:start_unclear) }
  }

  if is_lone_note(@opening, @closing) or not is_routine(@opening, envelope) {
    queries.push_unique(:start_unclear)
  }

  touches_closing = @closing.first() is some(below) and not below.follows_gap()
  may_keep_sign_off = @poem.last_items(2)
    .any(line => line.follows_gap() and after(line.text(), sign_offs) is some([]))
  if touches_closing
      or may_keep_sign_off
      or is_lone_note(@closing, @opening)
      or not is_routine(@closing, envelope) {
    queries.push(:end_unclear)
  }

  queries
}

// Says whether these lines may be cut without asking. Any other could be verse.
fn is_routine(edge: [Line], envelope: Envelope) -> Bool {
  edge.all(line => {
    text = line.text()
    is_only_salutation(text, envelope)
      or ending(line, envelope) is :footer | :signature | :sign_off
      or is_class(text)
      or mentions(text, ["poem"])
  })
}

// With no other sign of a letter, a note that isn't a sentence may be a line about poetry.
fn is_lone_note(edge: [Line], other_edge: [Line]) -> Bool {
  other_edge.is_empty()
    and edge is [line]
    and is_note(line.text())
    and not ends_sentence(line.text())
}

fn ends_stanza(all: [Line], at: Size) -> Bool { all.get(at + 1)?.follows_gap() else true }

// The most lines that are taken as a note just because the title comes after them.
const longest_preamble = 3

fn opening_size(all: [Line], envelope: Envelope) -> Size {
  claim result <= all.size

  var size = 0
  while size < all.size and is_opening(all, size, envelope) { size += 1 }
  if size == 0 { return 0 }

  for at in size..min(size + longest_preamble + 1, all.size) {
    if is_title(all[at], envelope) and all[at].follows_gap() { return at }
    if not ends_sentence(all[at].text()) { break }
  }

  size
}

fn is_title(line: Line, envelope: Envelope) -> Bool {
  not envelope.title.is_empty() and keys(line.text()) == keys(envelope.title)
}

fn is_opening(all: [Line], at: Size, envelope: Envelope) -> Bool {
  text = all[at].text()
  if is_title(all[at], envelope) { return false }
  is_full_name = keys(text).size > 1 and is_name(keys(text), envelope.poet)
  is_full_name
    or is_greeting(text, envelope)
    or is_class(text)
    or (is_note(text) and (at > 0 or ends_sentence(text) or ends_stanza(all, at)))
}

const salutations: List<Text> = [
  "dear", "hi", "hello", "hey", "greetings", "good morning", "good afternoon", "good evening",
]

const honorifics: List<Text> = [
  "mr", "mrs", "ms", "miss", "mx", "dr", "prof", "professor", "teacher", "sir", "madam",
]

const audiences: List<Text> = ["", "there", "all", "everyone", "class", "again"]

fn is_greeting(text: Str, envelope: Envelope) -> Bool {
  if after(text, salutations) is some(rest) {
    return audiences.has(rest.join(" "))
      or honorifics.has(rest[0])
      or is_name(rest[..1], envelope.recipients)
  }

  // "Ms. Lee," needs no "Dear", but "Miss you," isn't a greeting.
  some([surname]) = after(text, honorifics) else return false
  is_name([surname], envelope.recipients) or (text.ends_with(",") and keys(text)[0] != "miss")
}

// A greeting may go on to say anything. The two words after an honorific are taken as a name.
fn is_only_salutation(text: Str, envelope: Envelope) -> Bool {
  rest = after(text, salutations) else []
  is_greeting(text, envelope) and every at, word in rest {
    word == "and"
      or audiences.has(word)
      or is_name([word], envelope.recipients)
      or rest[..at + 1].last_items(3).any(each => honorifics.has(each))
  }
}

// Says whether the opening is only a salutation that names no recipient, as "Dear Mr. President,"
// is. The "Mr." in a recipient's name could be anyone's.
pub fn is_lone_salutation(opening: [Line], recipients: Str) -> Bool {
  opening is [line]
    and after(line.text(), salutations) is some(rest)
    and not rest.any(word => not honorifics.has(word) and is_name([word], recipients))
}

// Such as "Period 3".
fn is_class(text: Str) -> Bool {
  after(text, ["period", "grade", "class", "block", "english"]) is some([number])
    and number[0].is_digit()
}

const courtesies: List<Text> = [
  "hope you like",
  "hope you enjoy",
  "sorry its late",
  "sorry it is late",
  "sorry this is late",
  "let me know if",
  "let me know what you think",
  "for reading",
  "see attached",
]

const works: List<Text> = [
  "poem", "haiku", "sonnet", "revision", "version", "draft", "assignment", "submission", "homework",
  "anthology",
]

const deliveries: List<Text> = [
  "here is", "heres", "this is my", "this is the", "attached", "below", "sending", "submitting",
  "please", "revised", "changed", "fixed", "updated", "did you get", "due",
]

fn is_note(text: Str) -> Bool {
  mentions(text, courtesies) or (mentions(text, works) and mentions(text, deliveries))
}

const sign_offs: List<Text> = [
  "thanks", "thanks again", "thanks so much", "many thanks", "thank you", "thank you so much",
  "sincerely", "yours sincerely", "yours truly", "yours", "regards", "best", "best regards",
  "kind regards", "best wishes", "from", "by", "love", "cheers", "your student",
]

const footers: List<Text> = [
  "sent from my iphone",
  "sent from my ipad",
  "sent from my phone",
  "sent from my android",
  "sent from my galaxy",
  "sent from my samsung",
  "sent from mail for",
  "sent from outlook",
  "sent from yahoo mail",
  "get outlook for",
]

// What a line near the end of a message may be.
type Ending =
  | footer        // Sent from my iPhone
  | signature     // Ana, or Thanks, Ana
  | sign_off      // Thanks,
  | note          // Hope you like it!
  | other_name    // Annie, which may be the poet's nickname
  | afterthought  // Period 3, or a postscript
  | rule          // --
  | verse

fn ending(line: Line, envelope: Envelope) -> Ending {
  text = line.text()
  signed = after(text, sign_offs)
  if after(text, footers) is not none { return :footer }
  if is_name(signed else keys(text), envelope.poet) { return :signature }
  if signed is some(rest) and (rest.is_empty() or (rest.size <= 2 and honorifics.has(rest[0]))) {
    return :sign_off
  }

  if is_note(text) { return :note }
  if is_class(text) or after(text, ["ps"]) is not none { return :afterthought }
  if text == "--" { return :rule }
  if line.words.size <= 3 and line.words.all(word => phrases.is_capitalized(word.text)) {
    :other_name
  } else {
    :verse
  }
}

fn closing_start(all: [Line], envelope: Envelope, was_greeted: Bool) -> Size {
  claim result <= all.size

  // `next` is what the line below is, or none at the end. The closing grows upward.
  var start = all.size, next: Ending? = none
  for at, line in reverse all {
    kind = ending(line, envelope)
    if kind is :verse or (next is :other_name and kind is not :sign_off) { break }
    if next is :other_name and not was_greeted { break }
    if can_begin_closing(kind, next, is_apart: at == 0 or line.follows_gap(), was_greeted) {
      start = at
    }

    next = kind
  }

  start
}

fn can_begin_closing(kind: Ending, next: Ending?, is_apart: Bool, was_greeted: Bool) -> Bool {
  match kind {
    :footer => true
    :signature | :note => is_apart
    :rule => next is :signature
    :sign_off => next is :signature or (is_apart and was_greeted)
    :other_name | :afterthought | :verse => false
  }
}

// Such as "- Ana" or "by Ana Ruiz".
pub fn is_only_name(line: Line, poet: Str) -> Bool {
  is_name(after(line.text(), ["by"]) else keys(line.text()), poet)
}

const fewest_lines_above_sign_off = 3
const most_lines_below_name = 6

// Returns the position of the stanza that's signed, which begins the sign-off whatever it says.
// `body` is all that's below the heading.
pub fn signed_stanza(body: [Line], poet: Str) -> Size? {
  // It leaves three lines of the poem, and takes at most the name, one line above and six below.
  claim if result is some(start) { 3 <= start < body.size and body.size - start <= 8 }

  first = max(body.size - 1 - most_lines_below_name, 0)
  name = first + try body[first..].find_last_where(line => is_name(keys(line.text()), poet))

  // Where every line has a blank one after it, only a wider gap starts a stanza.
  padding = spacing.padded_break(lines.join(body)) else 1
  start = try body[..name + 1].find_last_where(line => line.words[0].breaks > padding)
  if name - start <= 1 and start >= fewest_lines_above_sign_off { start } else { none }
}
