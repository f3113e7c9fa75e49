// Turns a message into a poem and the things that were set aside from it.
import ./compare { covers, has_words_of }
import ./doubts { Query }
import ./envelopes
import ./headings { Heading }
import ./lines { Line, words_of }
import ./mail { Message }
import ./phrases
import ./recovery { Recovery }
import ./rulings { Ruling, Rulings }
import ./text_facts { ink }
import ./versions { Versions }
import ./words { Word, one_line, same_wording, wording }

pub data Aside { label: Text, text: Text }

pub data Submission {
  number: Size,   // The message's place in the mailbox, from 1.
  sender: Text,   // The address that it came from.
  address: Text,  // The address that it counts as coming from, when drafts are compared.
  poet: Text,
  subject: Text,
  subject_title: Text,
  is_reply: Bool,
  thread: Text?,  // The subject that it starts or answers. A reply with no "Re:" has none.
  time: Moment?,
  received: Moment?,
  title: Text?,
  heading_words: List<Word>,
  lines: List<Line>,  // This is empty if the message has no poem.
  queries: List<Query>,
  remarks: Set<Size> = Set(),  // The numbers of the messages that were remarks on this poem.
  longer_draft: Size? = none,  // The number of the latest draft behind it that had more lines.
  asides: List<Aside>,
  is_dropped: Bool = false,   // An answer says that it isn't printed, and replaces nothing.
  is_kept: Bool = false,      // An answer says that it's printed, whatever else was sent.
  is_ok: Bool = false,        // An answer accepts its spacing and its length.
  settled: List<Query> = [],  // The queries that its answers decide, whether or not they arise.
}

pub fn Submission.shown_title(self) -> Str { @title else "Untitled" }

pub fn Submission.is_short_reply(self) -> Bool {
  @is_reply and @title is none and @queries.has(:may_be_note)
}

// A settled query stays in `queries`, since it may still count when drafts are compared.
pub fn Submission.open_queries(self) -> List<Query> {
  @queries.filter(query => not @settled.has(query))
}

const damage_label = "Damaged"
const greeting_label = "Greeting"

// Sets the heading and the lines aside too, in their place below the greeting.
pub fn Submission.set_poem_aside(edit self) {
  claim @lines.size == 0 and @number == old @number and @is_reply == old @is_reply
  claim lists(@asides, old @heading_words + words_of(old @lines))
  claim every each in old @asides { @asides.has(each) }

  found = replace(edit @heading_words, []) + lines.join(replace(edit @lines, []))
  at = @asides.count(each => each.label == damage_label or each.label == greeting_label)
  if not found.is_empty() { @asides.insert(at, aside("Text", found)) }
}

// Says whether one of the asides has exactly these words' characters.
pub spec fn lists(asides: [Aside], part: [Word]) -> Bool {
  wording(part).size == 0 or any each in asides { ink(each.text) == wording(part) }
}

// The words are a greeting, a heading, what an answer cuts below that, a poem and a sign-off, and
// none of those is lost.
spec fn Submission.has_letter(self, letter: [Word], ruling: Ruling) -> Bool {
  any top: Size {
    any below: Size {
      any start: Size {
        any end: Size { @is_divided_at(letter, ruling, top, below, start, end) }
      }
    }
  }
}

spec fn Submission.is_divided_at(
  self,
  letter: [Word],
  ruling: Ruling,
  top: Int,
  below: Int,
  start: Int,
  end: Int,
) -> Bool {
  0 <= top <= below <= start <= end <= letter.size
    and lists(@asides, letter[..top])
    and lists(@asides, letter[below..start])
    and @has_poem(letter[top..below], letter[start..end])
    and lists(@asides, letter[end..])
    and (if ruling.first is some(first) { start == first.start })
    and if ruling.last is some(last) { end == last.end }
}

spec fn Submission.has_poem(self, heading: [Word], poem: [Word]) -> Bool {
  if @lines.size == 0 {
    lists(@asides, heading + poem)
  } else {
    same_wording(@heading_words, heading) and same_wording(words_of(@lines), poem)
  }
}

// Only an answer displaces the heading's title, and then that's listed.
spec fn Submission.has_heading(self, heading: Heading, ruling: Ruling) -> Bool {
  (heading.title is none
      or @title == heading.title
      or (ruling.title is not none and any each in @asides { heading.title == each.text }))
    and keeps_byline(@asides, @poet, heading.byline else "")
}

spec fn keeps_byline(asides: [Aside], poet: Str, byline: Str) -> Bool {
  poet.contains(byline) or any each in asides { each.text == byline }
}

// Each part that the poem doesn't come from is listed, unless the other version has all its words.
spec fn lists_the_rest(asides: [Aside], sent: Versions) -> Bool {
  (sent.formatted.own.size == 0
      or covers(sent.formatted.own, sent.plain.own)
      or lists(asides, sent.plain.own))
    and lists_both(asides, sent.formatted.appended, sent.plain.appended)
    and lists_both(asides, sent.formatted.footer, sent.plain.footer)
}

spec fn lists_both(asides: [Aside], part: [Word], twin: [Word]) -> Bool {
  lists_either(asides, part, twin) and lists_either(asides, twin, part)
}

spec fn lists_either(asides: [Aside], part: [Word], twin: [Word]) -> Bool {
  lists(asides, part) or (covers(twin, part) and lists(asides, twin))
}

pub fn from_message(number: Size, message: Message, decided: Rulings = Rulings {}) -> Submission {
  claim result.number == number and result.subject == one_line(message.subject)

  // Nothing in either version vanishes.
  spec both = versions.read(message, envelopes.read(message).origin, decided.footers)
  claim result.has_letter(both.letter(), decided.about(number))
  claim lists_the_rest(result.asides, both)

  claim result.lines.size == 0 or any heading: Heading {
    heading.is_all_of(result.heading_words) and result.has_heading(heading, decided.about(number))
  }

  // A message that was cut off is never printed.
  claim if message.damage is not none { result.lines.size == 0 }

  // Each answered place has its spacing, and is no longer in doubt.
  claim every at, word in words_of(result.lines) {
    if decided.about(number).spacings.get(at) is some(given) {
      word.breaks == given.breaks and word.doubts.size == 0
    }
  }

  // Only a message's own answers drop it, keep it or settle its questions.
  claim result.is_dropped == decided.about(number).is_dropped
    and result.is_kept == decided.about(number).is_kept
    and result.is_ok == decided.about(number).is_ok
  claim decided.by_number.has(number) or result.settled.size == 0

  // A title or a name that an answer gives is the poem's own.
  claim decided.about(number).title is none or result.title == decided.about(number).title
  claim if decided.about(number).poet is some(poet) { result.poet == poet }

  ruling = decided.about(number)
  envelope = envelopes.read(message)
  sent = versions.read(message, envelope.origin, decided.footers)
  found = recovery.recover(sent.formatted.own, sent.plain.own, envelope, ruling)
  spec recovered = found
  own_name = fuller_name(envelope.poet, found.heading.byline)
  poet = ruling.poet else own_name
  var asides = asides_of(message, found, poet, sent)
  if found.heading.title is some(own_title) {
    list_if_displaced(edit asides, "Title", own_title, ruling.title)
  }

  list_if_displaced(edit asides, "Name", own_name, ruling.poet)
  prove lists(asides, found.opening)
    and lists(asides, found.preamble)
    and lists(asides, found.closing)
  prove lists_the_rest(asides, sent)

  var queries = copy found.queries
  if ruling.title is some(title) and phrases.key(title) != phrases.key(envelope.title) {
    queries.retain(query => query is not :title_repeated)
  }

  if is_short_note(found) { queries.push(:may_be_note) }
  if not phrases.names_agree(own_name, envelope.poet) { queries.push(:byline_guessed) }
  if message.is_charset_guessed { queries.push(:charset_guessed) }
  if not message.attachments.is_empty() { queries.push(:has_attachment) }

  // A reply's subject may be the teacher's.
  is_reply = envelope.origin.is_reply
  fallback_title: Text? = if is_reply or envelope.title.is_empty() { none } else { envelope.title }
  var submission = Submission {
    number,
    sender: envelopes.address_of(message),
    address: decided.counted_address(envelopes.address_of(message)),
    poet,
    subject: envelope.subject,
    subject_title: envelope.title,
    is_reply,
    thread: envelope.thread,
    time: envelopes.time_sent(message),
    received: message.received,
    title: ruling.title else found.heading.title else fallback_title,
    heading_words: found.heading_words,
    lines: found.poem,
    queries,
    asides,
    is_dropped: ruling.is_dropped,
    is_kept: ruling.is_kept,
    is_ok: ruling.is_ok,
    settled: Query.all.filter(query => ruling.settles(query)),
  }

  // A message that was cut off mustn't be printed, or replace a whole poem.
  if message.damage is not none { submission.set_poem_aside() }

  proof letter_has_parts(submission, sent.letter(), ruling, recovered)
  prove lists_the_rest(submission.asides, sent)
  submission
}

proof fn letter_has_parts(sent: Submission, letter: [Word], ruling: Ruling, found: Recovery) {
  require same_wording(found.all_words(), letter), found.has_edges(ruling)
  require lists(sent.asides, found.opening), lists(sent.asides, found.preamble)
  require sent.has_poem(found.heading_words, words_of(found.poem)),
    lists(sent.asides, found.closing)
  claim sent.has_letter(letter, ruling)

  top = found.opening.size
  below = top + found.heading_words.size
  start = below + found.preamble.size
  end = start + words_of(found.poem).size
  words.same_words_same_ink(found.opening, letter[..top])
  words.same_words_same_ink(found.heading_words, letter[top..below])
  words.same_words_same_ink(found.preamble, letter[below..start])
  words.same_words_same_ink(words_of(found.poem), letter[start..end])
  words.same_words_same_ink(found.closing, letter[end..])
  prove sent.is_divided_at(letter, ruling, top, below, start, end)
}

fn asides_of(message: Message, found: Recovery, poet: Str, sent: Versions) -> List<Aside> {
  claim lists(result, found.opening)
    and lists(result, found.preamble)
    and lists(result, found.closing)
  claim lists_the_rest(result, sent)
  claim keeps_byline(result, poet, found.heading.byline else "")

  byline = found.heading.byline else ""
  var asides: List<Aside> = [
    Aside { label: damage_label, text: one_line(message.damage else "") },
    aside(greeting_label, found.opening),
    aside(greeting_label, found.preamble),
    Aside { label: "Byline", text: if poet.contains(byline) { "" } else { byline } },
    aside("Sign-off", found.closing),
  ]
  asides.extend(left_over(sent, found.queries.has(:versions_differ)))
  asides.push(Aside { label: "Attachments", text: one_line(message.attachments.join(", ")) })
  prove lists(asides, found.opening)
    and lists(asides, found.preamble)
    and lists(asides, found.closing)
  prove lists_the_rest(asides, sent)
  asides.filter(each => not each.text.is_empty())
}

fn list_if_displaced(edit asides: List<Aside>, label: Str, own: Str, answer: Text?) {
  if answer is some(given) and given != own and not asides.any(each => each.text == own) {
    asides.push(Aside { label, text: own })
  }
}

// What the poem wasn't recovered from.
fn left_over(sent: Versions, versions_differ: Bool) -> List<Aside> {
  claim lists_the_rest(result, sent)

  used = sent.used()
  unused = sent.unused()
  var asides = twin_asides("Quotation or signature", used.appended, unused.appended)
    + twin_asides("Footer", used.footer, unused.footer)

  // If the unused version has words of the student's, it's the plain one.
  if versions_differ or not has_words_of(used.own, unused.own) {
    asides.push(aside("Plain version", unused.own))
  }

  asides
}

// The unused version of a part is only left out if the used one has all of its words.
fn twin_asides(label: Str, used: [Word], unused: [Word]) -> List<Aside> {
  claim lists_both(result, used, unused)

  if used.is_empty() { return [aside(label, unused)] }
  var asides: List<Aside> = [aside(label, used)]
  if not has_words_of(used, unused) {
    asides.push(aside("The other version's {label.lower_ascii()}", unused))
  }

  asides
}

fn aside(label: Str, found: [Word]) -> Aside {
  claim ink(result.text) == wording(found)

  Aside { label, text: words.as_text(found) }
}

const longest_note_words = 30

// A sentence or two with no title, such as "Did you get it?"
fn is_short_note(found: Recovery) -> Bool {
  found.heading.size == 0
    and found.poem.sum(line => line.words.size) <= longest_note_words
    and (found.poem.size == 1
      or (found.poem.size == 2 and found.poem.all(line => phrases.ends_sentence(line.text()))))
}

// A byline is used unless it's only part of the sender's name.
fn fuller_name(name: Str, byline: Text?) -> Text {
  signed = byline else return name
  found = phrases.keys(signed)
  if phrases.is_name(found, name) and found.size < phrases.keys(name).size { name } else { signed }
}
