// Recovers the poem from the two versions of what a student wrote.
import ./compare
import ./doubts { Query }
import ./greetings { Envelope }
import ./headings { Heading }
import ./lines { Line, words_of }
import ./spacing
import ./words { Word, same_wording }

pub data Recovery {
  opening: List<Word>,
  heading_words: List<Word>,
  poem: List<Line>,
  closing: List<Word>,
  heading: Heading,
  queries: List<Query>,
}

pub fn recover(formatted: [Word], plain: [Word], envelope: Envelope) -> Recovery {
  // Every word of one version is in one of the four parts, unchanged and in its order.
  claim same_wording(
    result.opening + result.heading_words + words_of(result.poem) + result.closing,
    if formatted.is_empty() { plain } else { formatted },
  )

  claim result.heading.is_all_of(result.heading_words)

  // A heading is only printed above a poem, so there's never one alone.
  claim result.poem.size > 0 or result.heading_words.size == 0

  reading = compare.reconcile(formatted, plain)
  all = lines.split(reading.words)
  letter = greetings.split(all, envelope)
  heading = headings.find(letter.poem, envelope)
  rest = all[letter.opening.size + heading.size..]
  recognized_end = letter.poem.size - heading.size
  end = min(greetings.signed_stanza(rest, envelope.poet) else rest.size, recognized_end)
  body = lines.join(rest[..end])
  prove letter.opening + letter.poem[..heading.size] + rest[..end] + rest[end..] == all

  var queries = reading.queries + letter.queries()
  if end < recognized_end { queries.push_unique(:end_unclear) }
  if heading.query is some(query) { queries.push(query) }
  if is_wrap_in_doubt(letter.poem, heading.size) { queries.push(:title_wrapped) }
  if spacing.padded_break(body) is not none { queries.push(:double_spaced) }

  Recovery {
    opening: lines.join(letter.opening),
    heading_words: lines.join(letter.poem[..heading.size]),
    poem: lines.split(spacing.tidy(body)),
    closing: lines.join(rest[end..]),
    heading,
    queries,
  }
}

// A slip only shows the doubts inside a poem, so those in its heading or just below need a query.
fn is_wrap_in_doubt(poem: [Line], heading_size: Size) -> Bool {
  heading_size > 0
    and (poem[..heading_size].any(line => line.was_joined())
      or poem[1..heading_size + 1].any(line => line.words[0].doubts.has(:wrap_kept)))
}
