// Folds a line that's too wide for the page onto several rows.
import unicode
import ./text_facts { ink, written }

// The narrowest page has room for a footer, and the widest is wider than any paper.
pub type Width = Int where 30 <= it <= 1000

// Every row begins with one of these, so no character that a poet types can be where the mark is.
pub const margin = "  "
pub const continuation_mark = "↳ "
const margin_columns = 2

// A continuation hangs further in than its line, to leave the poem's shape clear.
const hanging_columns = 4

// What a reader takes from the rows, who skips the spacing and the continuation marks.
pub spec fn read_back(printed: [Text]) -> [u8] { printed.flat_map(each => ink(unmarked(each))) }

spec fn unmarked(printed: [u8]) -> [u8] {
  if printed.starts_with(continuation_mark) { printed[continuation_mark.size..] } else { printed }
}

pub proof fn extends_last_row(printed: [Text], more: Str) {
  require printed.size > 0, has_margin(printed[printed.size - 1])
  claim read_back(printed[..printed.size - 1] + [printed[printed.size - 1] + more])
    == read_back(printed) + ink(more)

  last = printed[printed.size - 1]
  prove unmarked(last + more) == unmarked(last) + more
  prove printed == printed[..printed.size - 1] + [last]
}

pub spec fn all_fit(printed: [Text], width: Int) -> Bool {
  every each in printed { each.size == 0 or unicode.display_width(each) <= width }
}

pub fn rows(text: Str, indent: Size, width: Width) -> List<Text> {
  claim result.size > 0 and result[0].starts_with(margin)
  claim every at in 1..result.size { result[at].starts_with(continuation_mark) }

  // Folding adds no character, such as a hyphen, and loses none.
  claim read_back(result) == ink(text)

  // No row runs off the page.
  claim all_fit(result, width)

  // A line that fits isn't folded, and keeps its indent and its spacing.
  claim every unfolded: Text {
    if unfolded == margin + " ".repeat(indent) + text.trim_end()
        and unicode.display_width(unfolded) <= width {
      result == [unfolded]
    }
  }

  claim reduces_indent(text, indent, width) or result[0].starts_with(margin + " ".repeat(indent))

  whole = row(lead(margin, indent), text)
  if fits(whole, width) { return [whole] }

  kept_indent = min(indent, deepest_folded_indent(width))
  first_lead = lead(margin, kept_indent)
  later_lead = lead(continuation_mark, kept_indent + hanging_columns)
  found = pieces(text, first_lead, later_lead, width)
  folded =
    List.filled_by(found.size, at => row(if at == 0 { first_lead } else { later_lead }, found[at]))
  proof flat_map_same(folded, each => ink(unmarked(each)), found, piece => ink(piece))
  proof text_facts.ink_of_pieces(found, "")
  folded
}

// A line that has to be folded gives up a deep indent, or there'd be no room for its words.
fn deepest_folded_indent(width: Width) -> Size { (width - margin_columns) / 2 }

pub fn reduces_indent(text: Str, indent: Size, width: Width) -> Bool {
  indent > deepest_folded_indent(width) and not fits(row(lead(margin, indent), text), width)
}

pub fn as_text(printed: [Text]) -> Text {
  claim result == written(printed)

  var text = ""
  for each in printed { text.add("{each}\n") }
  text
}

fn fits(text: Str, width: Width) -> Bool { unicode.display_width(text) <= width }

// What comes before the words on a row.
fn lead(start: Str, indent: Size) -> Text {
  claim if start == margin or start == continuation_mark { is_lead(result) }

  proof text_facts.spacing_has_no_ink(indent)
  start + " ".repeat(indent)
}

spec fn has_margin(printed: [u8]) -> Bool {
  printed.starts_with(margin) or printed.starts_with(continuation_mark)
}

spec fn is_lead(start: [u8]) -> Bool { has_margin(start) and ink(unmarked(start)).size == 0 }

fn row(start: Str, piece: Str) -> Text {
  claim if is_lead(start) { ink(unmarked(result)) == ink(piece) }

  proof text_facts.trimming_keeps_ink(piece)
  prove if is_lead(start) {
    unmarked(start + piece.trim_end()) == unmarked(start) + piece.trim_end()
  }

  start + piece.trim_end()
}

// Each piece keeps the spaces after it, which don't count toward its width.
fn pieces(text: Str, first_lead: Str, later_lead: Str, width: Width) -> List<Text> {
  claim result.size > 0 and result.join("") == text
  claim every at, piece in result {
    fits(row(if at == 0 { first_lead } else { later_lead }, piece), width)
  }

  var found = List<Text>(), rest = text
  loop {
    start = if found.is_empty() { first_lead } else { later_lead }
    proposed = fitting_size(rest, width - unicode.display_width(start))
    piece = shortened_to_fit(start, rest[..proposed], width)
    found.push(piece)
    rest = rest[piece.size..]
    if rest.is_empty() { return found }
  }
}

// A row needn't be as wide as the sum of its parts, so it's measured whole.
fn shortened_to_fit(start: Str, proposed: Str, width: Width) -> Str {
  claim proposed.starts_with(result) and fits(row(start, result), width)

  var piece = proposed
  while not fits(row(start, piece), width) {
    piece = piece.first_bytes(piece.size - 1)
    if piece.is_empty() { panic("a row has no room for one character") }
  }

  piece
}

// Returns how many bytes go on a row. A word is only cut if it's wider than the row, and gains no
// hyphen, since that would be punctuation that the poet didn't write.
fn fitting_size(text: Str, room: Int) -> Size {
  var size = 0, used = 0, last_space_end = 0
  for grapheme in unicode.graphemes(text) {
    used += unicode.display_width(grapheme)
    if grapheme == " " {
      last_space_end = size + 1
    } else if used > room {
      if last_space_end > 0 { return last_space_end }
      return if size > 0 { size } else { text.first_chars(1).size }
    }

    size += grapheme.size
  }

  size
}
