// Reads the plain version of a message, and notes which breaks its mail program may have added.
import unicode
import ./mail { Plain }
import ./words { Word, Writer, characters, visible }

// Mail programs wrap text at a margin between these two columns.
pub const narrowest_margin = 68
const widest_margin = 80

// Flowed text is wrapped near those margins too, so a row that ends before this wasn't wrapped.
const shortest_flowed_row = 60

// A signature follows this row. Without the space, it's a poet's divider.
const signature_row = "-- "

pub fn read(plain: Plain) -> List<Word> {
  claim characters(result) == visible(plain.text)

  rows = plain.text.replace("\r\n", "\n").replace("\r", "\n")
  proof utf8_chars_replaced(plain.text, "\r\n", "\n", code => words.is_visible(code))
  proof utf8_chars_replaced(
    plain.text.replace("\r\n", "\n"),
    "\r",
    "\n",
    code => words.is_visible(code),
  )
  proof utf8_chars_lines(rows, code => words.is_visible(code))
  var writer = Writer.new()
  if plain.is_flowed {
    add_flowed(edit writer, rows.lines(), plain.deletes_space)
  } else {
    add_fixed(edit writer, rows.lines())
  }

  writer.finish()
}

fn first_word(row: Str) -> Str { row.cut(' ').0 }

// In flowed text, a row that ends with a space runs on, and a space at its start is only an escape.
fn add_flowed(edit writer: Writer, rows: [Str], deletes_space: Bool) {
  claim writer.so_far() == (old writer).so_far() + rows.flat_map(row => visible(row))

  for at, row in rows {
    invariant writer.so_far() == (old writer).so_far() + rows[..at].flat_map(each => visible(each))

    proof edge_spaces_are_invisible(row)
    proof edge_spaces_are_invisible(row.trim_prefix(" "))
    if row == signature_row { writer.appending = :signature }
    text = row.trim_prefix(" ")
    next = (rows.get(at + 1) else "").trim_prefix(" ")
    if not text.ends_with(" ")
        or text.is_blank()
        or next.is_blank()
        or is_edge(row, rows.get(at + 1) else "") {
      writer.add(text)
      end_row(edit writer, next)
    } else if unicode.display_width(text + first_word(next)) < shortest_flowed_row {
      writer.add(text)
      end_row(edit writer, next)
      writer.doubt(:flowed_early)
    } else {
      writer.add(if deletes_space { text.trim_suffix(" ") } else { text })
    }
  }
}

proof fn edge_spaces_are_invisible(row: Str) {
  claim visible(row.trim_prefix(" ")) == visible(row)
    and visible(row.trim_suffix(" ")) == visible(row)

  if row.ends_with(" ") {
    utf8_chars_around(row, row.size - 1, code => words.is_visible(code))
  }
}

// Text never flows into or out of a quotation or a signature.
fn is_edge(row: Str, next: Str) -> Bool {
  row.starts_with(">") != next.starts_with(">") or row == signature_row or next == signature_row
}

fn add_fixed(edit writer: Writer, rows: [Str]) {
  claim writer.so_far() == (old writer).so_far() + rows.flat_map(row => visible(row))

  wide_row = first_wide_row(rows)
  for at, row in rows {
    invariant writer.so_far() == (old writer).so_far() + rows[..at].flat_map(each => visible(each))

    if row == signature_row { writer.appending = :signature }
    if wide_row == at { writer.is_past_wide_row = true }
    next = rows.get(at + 1) else ""
    writer.add(row)
    end_row(edit writer, next)
    if is_full(row, next) { writer.suspect(:wrap) }
  }
}

// Plain text can't tell a blank line that was typed from one that stands for a paragraph's margin.
fn end_row(edit writer: Writer, next: Str) {
  writer.break_line()
  if unicode.trim(next).is_empty() { writer.suspect(:padding) }
}

// A signature, and the line that introduces a quotation, may be added after the rest is wrapped.
fn first_wide_row(rows: [Str]) -> Size? {
  for at, row in rows {
    if row == signature_row { break }
    if escaped_wrapping(row) and not is_attribution(row, rows[at + 1..]) { return at }
  }

  none
}

fn is_attribution(row: Str, below: [Str]) -> Bool {
  row.trim_end().ends_with(":")
    and (below.first_where(each => not each.is_blank()) else "").starts_with(">")
}

// Says whether any mail program that wraps would have wrapped this row. They leave quoted rows
// alone, and can't wrap a long link.
fn escaped_wrapping(row: Str) -> Bool {
  unicode.display_width(row.trim_end()) > widest_margin
    and not row.starts_with(">")
    and not row.contains("://")
    and row.trim().has(' ')
}

// Wrapping doesn't indent, so a row that begins with a space was begun by the poet.
fn is_full(row: Str, next: Str) -> Bool {
  is_indented = not unicode.split_prefix_where(next, char => char.is_space()).0.is_empty()
  if unicode.trim(row).is_empty() or next.is_empty() or is_indented { return false }
  unicode.display_width("{row.trim_end()} {first_word(next)}") > narrowest_margin
}
