// Recovers the poem from the two versions of what a student wrote.
import ./compare { Reading }
import ./doubts { Query }
import ./greetings { Envelope }
import ./headings { Heading }
import ./lines { Line, words_of }
import ./spacing
import ./words { Word, same_wording }
import ./wraps

pub data Recovery {
  opening: List<Word>,
  heading_words: List<Word>,
  poem: List<Line>,
  closing: List<Word>,
  heading: Heading,
  queries: List<Query>,
}

pub fn recover(formatted: [Word], plain: [Word], envelope: Envelope) -> Recovery {
  // Every word of one version is in one of the four parts, unchanged and in its order.
  claim same_wording(result.all_words(), if formatted.is_empty() { plain } else { formatted })
  claim result.heading.is_all_of(result.heading_words)

  // A heading is only printed above a poem, so there's never one alone.
  claim result.poem.size > 0 or result.heading_words.size == 0

  if not reaches_wide_row(plain) { return divide(compare.reconcile(formatted, plain), envelope) }

  // A wide row shows that the mail program doesn't wrap, unless it's in the sign-off, where a
  // server may have added it. Joining rows changes what's taken as the sign-off, so it's sought
  // both ways.
  as_sent = divide(compare.reconcile(formatted, wraps.rule_out(plain)), envelope)
  closing_size = if as_sent.is_only_wide_in_closing() { as_sent.closing.size } else { 0 }
  joined =
    divide(compare.reconcile(formatted, plain, was_wide_row_added: true), envelope, closing_size)
  if joined.is_only_wide_in_closing() { joined } else { as_sent }
}

pub spec fn Recovery.all_words(self) -> [Word] {
  @opening + @heading_words + words_of(@poem) + @closing
}

fn reaches_wide_row(part: [Word]) -> Bool { part.any(word => word.is_past_wide_row) }

fn Recovery.is_only_wide_in_closing(self) -> Bool {
  not @closing.is_empty() and not reaches_wide_row(@opening + @heading_words + lines.join(@poem))
}

// The last `closing_size` words are already known to be in the sign-off.
fn divide(reading: Reading, envelope: Envelope, closing_size: Size = 0) -> Recovery {
  claim same_wording(result.all_words(), reading.words)
  claim result.heading.is_all_of(result.heading_words)
  claim result.poem.size > 0 or result.heading_words.size == 0

  all = lines.split(reading.words)
  letter = greetings.split(all, envelope)
  heading = headings.find(letter.poem, envelope)
  rest = all[letter.opening.size + heading.size..]
  recognized_end = letter.poem.size - heading.size
  signed = greetings.signed_stanza(rest, envelope.poet) else start_of_last_words(rest, closing_size)
  end = min(signed else rest.size, recognized_end)
  body = lines.join(rest[..end])
  prove letter.opening + letter.poem[..heading.size] + rest[..end] + rest[end..] == all

  var queries = reading.queries + letter.queries()
  if end == rest.size and greetings.is_lone_salutation(letter.opening, envelope.recipients) {
    queries.push_unique(:start_unclear)
  }

  if end < recognized_end { queries.push_unique(:end_unclear) }
  if heading.query is some(query) { queries.push(query) }
  if is_wrap_in_doubt(letter.poem, heading.size) { queries.push(:title_wrapped) }
  if spacing.padded_break(body) is not none { queries.push(:double_spaced) }

  Recovery {
    opening: lines.join(letter.opening),
    heading_words: lines.join(letter.poem[..heading.size]),
    poem: lines.split(spacing.tidy(body)),
    closing: lines.join(rest[end..]),
    heading,
    queries,
  }
}

// Returns where the lines that have only the last `count` words begin, if any line is above them.
fn start_of_last_words(all: [Line], count: Size) -> Size? {
  claim if result is some(start) { start > 0 }

  var seen = 0
  for at, line in reverse all {
    seen += line.words.size
    if seen > count { return at + 1 }
  }

  none
}

// A slip only shows the doubts inside a poem, so those in its heading or just below need a query.
fn is_wrap_in_doubt(poem: [Line], heading_size: Size) -> Bool {
  heading_size > 0
    and (poem[..heading_size].any(line => line.was_joined())
      or poem[1..heading_size + 1].any(line => line.words[0].doubts.has(:wrap_kept)))
}
