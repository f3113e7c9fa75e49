// Turns a message into a poem and the things that were set aside from it.
import ./asides { Aside, keeps_byline, lists, lists_the_rest }
import ./doubts { Query }
import ./envelopes { Envelope, address_of, time_sent }
import ./headings { Heading }
import ./lines { Line, words_of }
import ./mail { Message }
import ./phrases
import ./recovery { Recovery }
import ./rulings { Ruling, Rulings }
import ./versions
import ./words { Word, one_line, same_wording }

pub data Submission {
  number: Size,   // The message's place in the mailbox, from 1.
  sender: Text,   // The address that it came from.
  address: Text,  // The address that it counts as coming from, when drafts are compared.
  poet: Text,
  subject: Text,
  subject_title: Text,
  is_reply: Bool,
  thread: Text?,  // The subject that it starts or answers. A reply with no "Re:" has none.
  time: Moment?,
  received: Moment?,
  title: Text?,
  heading_words: List<Word>,
  lines: List<Line>,  // This is empty if the message has no poem.
  queries: List<Query>,
  remarks: Set<Size> = Set(),  // The numbers of the messages that were remarks on this poem.
  longer_draft: Size? = none,  // The number of the latest draft behind it that had more lines.
  asides: List<Aside>,
  is_dropped: Bool = false,   // An answer says that it isn't printed, and replaces nothing.
  is_kept: Bool = false,      // An answer says that it's printed, whatever else was sent.
  is_ok: Bool = false,        // An answer accepts its spacing and its length.
  settled: List<Query> = [],  // The queries that its answers decide, whether or not they arise.
}

pub fn Submission.shown_title(self) -> Str { @title else "Untitled" }

pub fn Submission.is_short_reply(self) -> Bool {
  @is_reply and @title is none and @queries.has(:may_be_note)
}

// A settled query stays in `queries`, since it may still count when drafts are compared.
pub fn Submission.open_queries(self) -> List<Query> {
  @queries.filter(query => not @settled.has(query))
}

// Sets the heading and the lines aside too.
pub fn Submission.set_poem_aside(edit self) {
  claim @lines.size == 0 and @number == old @number and @is_reply == old @is_reply
  claim lists(@asides, old @heading_words + words_of(old @lines))
  claim every each in old @asides { @asides.has(each) }

  found = replace(edit @heading_words, []) + lines.join(replace(edit @lines, []))
  asides.insert_poem(edit @asides, found)
}

// The words are a greeting, a heading, what an answer cuts below that, a poem and a sign-off, and
// none of those is lost.
spec fn Submission.has_letter(self, letter: [Word], ruling: Ruling) -> Bool {
  any top: Size {
    any below: Size {
      any start: Size {
        any end: Size { @is_divided_at(letter, ruling, top, below, start, end) }
      }
    }
  }
}

spec fn Submission.is_divided_at(
  self,
  letter: [Word],
  ruling: Ruling,
  top: Int,
  below: Int,
  start: Int,
  end: Int,
) -> Bool {
  0 <= top <= below <= start <= end <= letter.size
    and lists(@asides, letter[..top])
    and lists(@asides, letter[below..start])
    and @has_poem(letter[top..below], letter[start..end])
    and lists(@asides, letter[end..])
    and (if ruling.first is some(first) { start == first.start })
    and if ruling.last is some(last) { end == last.end }
}

spec fn Submission.has_poem(self, heading: [Word], poem: [Word]) -> Bool {
  if @lines.size == 0 {
    lists(@asides, heading + poem)
  } else {
    same_wording(@heading_words, heading) and same_wording(words_of(@lines), poem)
  }
}

// Only an answer displaces the heading's title, and then that's listed.
spec fn Submission.has_heading(self, heading: Heading, ruling: Ruling) -> Bool {
  (heading.title is none
      or @title == heading.title
      or (ruling.title is not none and any each in @asides { heading.title == each.text }))
    and keeps_byline(@asides, @poet, heading.byline else "")
}

pub fn from_message(number: Size, message: Message, decided: Rulings = Rulings {}) -> Submission {
  claim result.number == number and result.subject == one_line(message.subject)

  // Nothing in either version vanishes.
  spec both = versions.read(message, envelopes.read(message).origin, decided.footers)
  claim result.has_letter(both.letter(), decided.about(number))
  claim lists_the_rest(result.asides, both)

  claim result.lines.size == 0 or any heading: Heading {
    heading.is_all_of(result.heading_words) and result.has_heading(heading, decided.about(number))
  }

  // A message that was cut off is never printed.
  claim if message.damage is not none { result.lines.size == 0 }

  // Each answered place has its spacing, and is no longer in doubt.
  claim every at, word in words_of(result.lines) {
    if decided.about(number).spacings.get(at) is some(given) {
      word.breaks == given.breaks and word.doubts.size == 0
    }
  }

  // Only a message's own answers drop it, keep it or settle its questions.
  claim result.is_dropped == decided.about(number).is_dropped
    and result.is_kept == decided.about(number).is_kept
    and result.is_ok == decided.about(number).is_ok
  claim decided.by_number.has(number) or result.settled.size == 0

  // A title or a name that an answer gives is the poem's own.
  claim decided.about(number).title is none or result.title == decided.about(number).title
  claim if decided.about(number).poet is some(poet) { result.poet == poet }

  ruling = decided.about(number)
  envelope = envelopes.read(message)
  sent = versions.read(message, envelope.origin, decided.footers)
  found = recovery.recover(sent.formatted.own, sent.plain.own, envelope, ruling)
  spec recovered = found
  own_name = fuller_name(envelope.poet, found.heading.byline)
  queries =
    queries_about(message, found, is_senders_name: phrases.names_agree(own_name, envelope.poet))
  listed = asides.gather(message, sent, found, poet: ruling.poet else own_name)
  var submission = Submission {
    number,
    sender: address_of(message),
    address: decided.counted_address(address_of(message)),
    poet: own_name,
    subject: envelope.subject,
    subject_title: envelope.title,
    is_reply: envelope.origin.is_reply,
    thread: envelope.thread,
    time: time_sent(message),
    received: message.received,
    title: found.heading.title else title_from_subject(envelope),
    heading_words: found.heading_words,
    lines: found.poem,
    queries,
    asides: listed,
  }

  submission.apply(ruling, found.heading.title)
  prove submission.has_heading(recovered.heading, ruling)
  prove lists_the_rest(submission.asides, sent)

  // A message that was cut off mustn't be printed, or replace a whole poem.
  if message.damage is not none { submission.set_poem_aside() }

  proof letter_has_parts(submission, sent.letter(), ruling, recovered)
  prove lists_the_rest(submission.asides, sent)
  submission
}

proof fn letter_has_parts(sent: Submission, letter: [Word], ruling: Ruling, found: Recovery) {
  require same_wording(found.all_words(), letter), found.has_edges(ruling)
  require lists(sent.asides, found.opening), lists(sent.asides, found.preamble)
  require sent.has_poem(found.heading_words, words_of(found.poem)),
    lists(sent.asides, found.closing)
  claim sent.has_letter(letter, ruling)

  top = found.opening.size
  below = top + found.heading_words.size
  start = below + found.preamble.size
  end = start + words_of(found.poem).size
  words.same_words_same_ink(found.opening, letter[..top])
  words.same_words_same_ink(found.heading_words, letter[top..below])
  words.same_words_same_ink(found.preamble, letter[below..start])
  words.same_words_same_ink(words_of(found.poem), letter[start..end])
  words.same_words_same_ink(found.closing, letter[end..])
  prove sent.is_divided_at(letter, ruling, top, below, start, end)
}

// Applies the answers that aren't about the poem's words or spacing, as recovery has the others. A
// title from the subject needn't be listed when it's displaced, since the subject is.
fn Submission.apply(edit self, ruling: Ruling, heading_title: Text?) {
  claim @title == (ruling.title else old @title) and @poet == (ruling.poet else old @poet)
  claim @is_dropped == ruling.is_dropped and @is_kept == ruling.is_kept and @is_ok == ruling.is_ok
  claim every query in @settled { ruling.settles(query) }
  claim every each in old @asides { @asides.has(each) }
  claim heading_title is none
    or ruling.title is none
    or ruling.title == heading_title
    or any each in @asides { heading_title == each.text }

  if ruling.title is some(title) {
    if heading_title is some(own) { asides.add_displaced(edit @asides, :title, own, title) }
    if phrases.key(title) != phrases.key(@subject_title) {
      @queries.retain(query => query is not :title_repeated)
    }

    @title = title
  }

  if ruling.poet is some(poet) {
    asides.add_displaced(edit @asides, :poet, @poet, poet)
    @poet = poet
  }

  @is_dropped = ruling.is_dropped
  @is_kept = ruling.is_kept
  @is_ok = ruling.is_ok
  @settled = Query.all.filter(query => ruling.settles(query))
}

// The guesses that recovered the poem, and then those about the message as a whole.
fn queries_about(message: Message, found: Recovery, is_senders_name: Bool) -> List<Query> {
  var queries = copy found.queries
  if is_short_note(found) { queries.push(:may_be_note) }
  if not is_senders_name { queries.push(:byline_guessed) }
  if message.is_charset_guessed { queries.push(:charset_guessed) }
  if not message.attachments.is_empty() { queries.push(:has_attachment) }
  queries
}

const longest_note_words = 30

// A sentence or two with no title, such as "Did you get it?"
fn is_short_note(found: Recovery) -> Bool {
  found.heading.size == 0
    and found.poem.sum(line => line.words.size) <= longest_note_words
    and (found.poem.size == 1
      or (found.poem.size == 2 and found.poem.all(line => phrases.ends_sentence(line.text()))))
}

// A reply's subject may be the teacher's.
fn title_from_subject(envelope: Envelope) -> Text? {
  if envelope.origin.is_reply or envelope.title.is_empty() { none } else { envelope.title }
}

// A byline is used unless it's only part of the sender's name.
fn fuller_name(name: Str, byline: Text?) -> Text {
  signed = byline else return name
  found = phrases.keys(signed)
  if phrases.is_name(found, name) and found.size < phrases.keys(name).size { name } else { signed }
}
