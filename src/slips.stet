// Writes a proof slip for each poem that needed a guess, to be cut out and given to its poet.
import unicode
import unicode/wrapping
import ./booklet { underlined }
import ./doubts { Doubt }
import ./folding { Width, all_fit, margin, read_back }
import ./lines { Line }
import ./submissions { Submission }
import ./text_facts { ink, written }
import ./words { Word }

// A doubt about the spacing before one word of a poem's line. Both positions count from 0.
data Spot { line: Size, word: Size, doubt: Doubt }

fn spots(poem: Submission) -> List<Spot> {
  claim if has_doubtful_spacing(poem.lines) and not poem.is_ok { result.size > 0 }

  if poem.is_ok { return [] }
  var found = List<Spot>()
  for line, each in poem.lines {
    for word, content in each.words {
      invariant every at in 0..word {
        if (line > 0 or at > 0) and each.words[at].doubts.size > 0 { found.size > 0 }
      }

      // What comes before the first word isn't part of the poem.
      if line == 0 and word == 0 { continue }
      for doubt in content.doubts { found.push(Spot { line, word, doubt }) }
    }
  }

  found
}

spec fn has_doubtful_spacing(poem: [Line]) -> Bool {
  any at, line in poem {
    any place, word in line.words { (at > 0 or place > 0) and word.doubts.size > 0 }
  }
}

pub spec fn needed_a_guess(poem: Submission, width: Width) -> Bool {
  (any query in poem.queries { not poem.settled.has(query) })
    or poem.remarks.size > 0
    or (not poem.is_ok and (poem.longer_draft is not none or has_doubtful_spacing(poem.lines)))
    or any line in poem.lines { not keeps_indent(line, width) }
}

pub spec fn keeps_indent(line: Line, width: Width) -> Bool {
  if folding.rows(line.text(), line.words[0].spaces, width) returns rows {
    rows[0].starts_with(margin + " ".repeat(line.words[0].spaces))
  }
}

pub fn is_needed(poem: Submission, width: Width) -> Bool {
  not poem.open_queries().is_empty()
    or not poem.remarks.is_empty()
    or (not poem.is_ok and poem.longer_draft is not none)
    or not spots(poem).is_empty()
    or poem.lines.any(line => is_moved_left(line, width))
}

fn is_moved_left(line: Line, width: Width) -> Bool {
  claim result or keeps_indent(line, width)

  folding.reduces_indent(line.text(), line.indent(), width)
}

// `first_pages` has the page on which each poem starts.
pub fn text(poems: [Submission], first_pages: [Size], width: Width) -> Text {
  require poems.size == first_pages.size

  // Each poem that needed a guess has a slip, which gives its own page.
  claim every at, poem in poems {
    if needed_a_guess(poem, width) {
      result.contains(written(heading(poem, first_pages[at], width)))
    }
  }

  var slips = List<Text>()
  for at, poem in poems {
    invariant every done in 0..at {
      if needed_a_guess(poems[done], width) {
        any each in slips {
          each.contains(written(heading(poems[done], first_pages[done], width)))
        }
      }
    }

    if is_needed(poem, width) {
      slips.push(
        folding.as_text(heading(poem, first_pages[at], width))
          + folding.as_text(questions(poem, width))
      )
    }
  }

  if slips.is_empty() { return "{margin}Nothing is in doubt.\n" }
  slips.join("\n{"- ".repeat(width / 2).trim()}\n\n")
}

pub fn heading(poem: Submission, page: Size, width: Width) -> List<Text> {
  claim read_back(result).starts_with(ink("Proof slip for " + poem.poet))
  claim all_fit(result, width)

  underlined("Proof slip for {poem.poet}", width)
    + paragraph("{poem.shown_title()}, on page {page}, from message {poem.number}", width)
}

fn questions(poem: Submission, width: Width) -> List<Text> {
  claim all_fit(result, width)

  var rows = List<Text>()
  for query in poem.open_queries() { rows += paragraph_after_gap(query.question, width) }
  if not poem.is_ok and poem.longer_draft is some(number) {
    rows += paragraph_after_gap(draft_notice(number), width)
  }

  for number in poem.remarks { rows += paragraph_after_gap(remark_notice(number), width) }
  for spot in spots(poem) {
    rows += paragraph_after_gap("Line {spot.line + 1}: {spot.doubt.question}", width)
    rows += folding.rows(excerpt(poem, spot), 4, width)
  }

  for at, line in poem.lines {
    if not is_moved_left(line, width) { continue }
    rows += paragraph_after_gap("Line {at + 1}: {indent_notice}", width)
    rows += folding.rows("‖ {spelled(line.words.first_items(excerpt_words))}", 4, width)
  }

  rows + paragraph_after_gap("If anything is wrong, send the whole poem again.", width)
}

const indent_notice = "This doesn't fit the page, so its indent was made smaller."

fn draft_notice(number: Size) -> Text {
  "This has fewer lines than the draft in message {number}, which was set aside. Check that it's the whole poem."
}

fn remark_notice(number: Size) -> Text {
  "Message {number} was taken as a remark, and wasn't printed. A new poem or a complete rewrite needs its title at the top."
}

const excerpt_words = 4

// The words on each side of the doubtful place, which is marked with two bars.
fn excerpt(poem: Submission, spot: Spot) -> Text {
  line = poem.lines[spot.line].words
  before = if spot.word > 0 { line[..spot.word] } else { poem.lines[spot.line - 1].words[..] }
  "{spelled(before.last_items(excerpt_words))} ‖ {spelled(line[spot.word..].first_items(excerpt_words))}"
}

fn spelled(part: [Word]) -> Text { part.map(word => word.text).join(" ") }

fn paragraph_after_gap(content: Str, width: Width) -> List<Text> {
  var rows = paragraph(content, width)
  rows.insert(0, "")
  rows
}

// These aren't a poet's lines, so only a word that's wider than the page needs a continuation mark.
fn paragraph(content: Str, width: Width) -> List<Text> {
  claim all_fit(result, width)

  wrapped =
    wrapping.at_spaces(content, F64(width - margin.size), part => F64(unicode.display_width(part)))
  wrapped.flat_map(row => folding.rows(row, 0, width))
}
