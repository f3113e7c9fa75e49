// Recovers the poem from the two versions of what a student wrote.
import ./compare { Reading }
import ./doubts { Query }
import ./edges { Edges }
import ./ends { Division }
import ./envelopes { Envelope }
import ./greetings
import ./headings { Heading }
import ./lines { Line, words_of }
import ./rulings { Ruling, Spacing }
import ./spacing
import ./words { Word, same_wording }
import ./wraps

pub data Recovery {
  opening: List<Word>,
  heading_words: List<Word>,
  preamble: List<Word>,  // What an answer cuts between the heading and the poem.
  poem: List<Line>,
  closing: List<Word>,
  heading: Heading,
  queries: List<Query>,
}

pub fn recover(formatted: [Word], plain: [Word], envelope: Envelope, ruling: Ruling) -> Recovery {
  claim result.is_made_from(if formatted.is_empty() { plain } else { formatted }, ruling)

  // Each answered place has its spacing, and is no longer in doubt.
  claim every at, word in words_of(result.poem) {
    if ruling.spacings.get(at) is some(given) {
      word.breaks == given.breaks and word.doubts.size == 0
    }
  }

  var found = find_parts(formatted, plain, envelope, ruling)
  if not ruling.spacings.is_empty() { found.respace(ruling.spacings) }
  if ends.last_line_query(found.poem, found.closing, envelope) is some(query) {
    found.queries.push_unique(query)
  }

  found
}

fn find_parts(formatted: [Word], plain: [Word], envelope: Envelope, ruling: Ruling) -> Recovery {
  claim result.is_made_from(if formatted.is_empty() { plain } else { formatted }, ruling)

  if not reaches_wide_row(plain) {
    return divide(compare.reconcile(formatted, plain), envelope, ruling)
  }

  // A wide row shows that the mail program doesn't wrap, unless it's in the sign-off, where a
  // server may have added it. Joining rows changes what's taken as the sign-off, so it's sought
  // both ways.
  as_sent = divide(compare.reconcile(formatted, wraps.rule_out(plain)), envelope, ruling)
  closing_size = if as_sent.is_only_wide_in_closing() { as_sent.closing.size } else { 0 }
  joined = divide(
    compare.reconcile(formatted, plain, was_wide_row_added: true),
    envelope,
    ruling,
    closing_size,
  )
  if joined.is_only_wide_in_closing() { joined } else { as_sent }
}

// Every word of the letter is in one of the five parts, unchanged and in its order. A heading is
// only printed above a poem, so there's never one alone.
spec fn Recovery.is_made_from(self, letter: [Word], ruling: Ruling) -> Bool {
  same_wording(@all_words(), letter)
    and @heading.is_all_of(@heading_words)
    and @has_edges(ruling)
    and (@poem.size > 0 or @heading_words.size == 0)
}

pub spec fn Recovery.all_words(self) -> [Word] {
  @opening + @heading_words + @preamble + words_of(@poem) + @closing
}

// The poem begins and ends where the answers say.
pub spec fn Recovery.has_edges(self, ruling: Ruling) -> Bool {
  start = @opening.size + @heading_words.size + @preamble.size
  (if ruling.first is some(first) { start == first.start })
    and if ruling.last is some(last) { start + words_of(@poem).size == last.end }
}

fn reaches_wide_row(part: [Word]) -> Bool { part.any(word => word.is_past_wide_row) }

fn Recovery.is_only_wide_in_closing(self) -> Bool {
  not @closing.is_empty()
    and not reaches_wide_row(@opening + @heading_words + @preamble + lines.join(@poem))
}

// The last `closing_size` words are already known to be in the sign-off.
fn divide(
  reading: Reading,
  envelope: Envelope,
  ruling: Ruling,
  closing_size: Size = 0,
) -> Recovery {
  claim result.is_made_from(reading.words, ruling)

  all = lines.split(reading.words)
  letter = greetings.split(all, envelope)
  found = headings.find(letter.poem, envelope)
  rest = all[letter.opening.size + found.size..]
  recognized_end = letter.poem.size - found.size
  signed = greetings.signed_stanza(rest, envelope.poet) else start_of_last_words(rest, closing_size)
  line_count = min(signed else rest.size, recognized_end)

  heading_start = lines.word_count(letter.opening)
  heading_end = heading_start + lines.word_count(letter.poem[..found.size])
  guess = Edges {
    heading_start,
    start: heading_end,
    end: heading_end + lines.word_count(rest[..line_count]),
  }

  prove found.size == 0 or guess.start < guess.end
  (start, end) = edges.answered(guess, reading.words.size, ruling)
  heading = found.within(letter.poem, start - heading_start)
  body = edges.cut(reading.words, start, end)

  division = Division {
    letter,
    is_ended_by_position: line_count < recognized_end,
    is_start_moved_up: start < guess.start,
    is_end_moved_down: end > guess.end,
  }

  var queries = reading.queries + ends.queries(division, envelope)
  if heading.query is some(query) { queries.push(query) }
  if is_wrap_in_doubt(letter.poem, heading.size) { queries.push(:title_wrapped) }
  if spacing.padded_break(body) is not none { queries.push(:double_spaced) }

  heading_words = lines.join(letter.poem[..heading.size])
  opening_size = if heading.size == 0 { start } else { heading_start }
  Recovery {
    opening: copy reading.words[..opening_size],
    heading_words,
    preamble: copy reading.words[opening_size + heading_words.size..start],
    poem: lines.split(spacing.tidy(body)),
    closing: copy reading.words[end..],
    heading,
    queries,
  }
}

fn Recovery.respace(edit self, spacings: Map<Size, Spacing>) {
  claim spacing.is_respaced(words_of(@poem), words_of(old @poem), spacings)
  claim (@poem.size == 0) == ((old @poem).size == 0)

  body = spacing.respace(lines.join(@poem), spacings)
  @poem = lines.split(body)
  @queries.retain(query => query is not :double_spaced or spacing.has_closed_gap(body))
}

// Returns where the lines that have only the last `count` words begin, if any line is above them.
fn start_of_last_words(all: [Line], count: Size) -> Size? {
  claim if result is some(start) { start > 0 }

  var seen = 0
  for at, line in reverse all {
    seen += line.words.size
    if seen > count { return at + 1 }
  }

  none
}

// A slip only shows the doubts inside a poem, so those in its heading or just below need a query.
fn is_wrap_in_doubt(poem: [Line], heading_size: Size) -> Bool {
  heading_size > 0
    and (poem[..heading_size].any(line => line.was_joined())
      or poem[1..heading_size + 1].any(line => line.words[0].doubts.has(:wrap_kept)))
}
