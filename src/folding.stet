// Folds a line that's too wide for the page onto several rows.
import unicode

// The narrowest page has room for a footer, and the widest is wider than any paper.
pub type Width = Int where 30 <= it <= 1000

// Every row begins with one of these, so no character that a poet types can be where the mark is.
pub const margin = "  "
pub const continuation_mark = "↳ "
const margin_columns = 2

// A continuation hangs further in than its line, to leave the poem's shape clear.
const hanging_columns = 4

pub fn rows(text: Str, indent: Size, width: Width) -> List<Text> {
  claim result.size > 0 and result[0].starts_with(margin)
  claim every at in 1..result.size { result[at].starts_with(continuation_mark) }

  room = width - margin_columns

  // A line that has to be folded gives up a deep indent, or there'd be no room for its words.
  kept_indent = if indent + unicode.display_width(text) <= room {
    indent
  } else {
    min(indent, room / 2)
  }

  hanging_indent = kept_indent + hanging_columns
  found = pieces(text, room - kept_indent, room - hanging_indent)
  List.filled_by(found.size, at => {
    if at == 0 {
      row(margin, kept_indent, found[at])
    } else {
      row(continuation_mark, hanging_indent, found[at])
    }
  })
}

fn row(start: Str, indent: Size, piece: Str) -> Text {
  claim result.starts_with(start)

  start + " ".repeat(indent) + piece.trim_end()
}

// Each piece keeps the spaces after it, which don't count toward its width.
fn pieces(text: Str, first_room: Int, room: Int) -> List<Text> {
  claim result.size > 0 and result.join("") == text

  var found = List<Text>(), rest = text
  loop {
    size = fitting_size(rest, if found.is_empty() { first_room } else { room })
    found.push(rest[..size])
    rest = rest[size..]
    if rest.is_empty() { return found }
  }
}

// Returns how many bytes go on a row. A word is only cut if it's wider than the row, and gains no
// hyphen, since that would be punctuation that the poet didn't write.
fn fitting_size(text: Str, room: Int) -> Size {
  var size = 0, used = 0, last_space_end = 0
  for grapheme in unicode.graphemes(text) {
    used += unicode.display_width(grapheme)
    if grapheme == " " {
      last_space_end = size + 1
    } else if used > room {
      if last_space_end > 0 { return last_space_end }
      return if size > 0 { size } else { text.first_chars(1).size }
    }

    size += grapheme.size
  }

  size
}
