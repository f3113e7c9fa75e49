// Terms and lemmas for the claims about printed text. Nothing here runs.

// A text's spelling, capitals and punctuation, which is all of it but the spacing.
pub spec fn ink(text: [u8]) -> [u8] { text.filter(byte => byte > ' ') }

pub proof fn ink_joins(first: [u8], second: [u8]) {
  claim ink(first + second) == ink(first) + ink(second)
}

proof fn blank_has_no_ink(text: [u8]) {
  require every byte in text { byte <= ' ' }
  claim ink(text).size == 0
}

pub proof fn spacing_has_no_ink(count: Int) {
  claim ink(" ".repeat(count)).size == 0 and ink("\n".repeat(count)).size == 0

  blank_has_no_ink(" ".repeat(count))
  blank_has_no_ink("\n".repeat(count))
}

pub proof fn trimming_keeps_ink(text: Str) {
  claim ink(text.trim_start()) == ink(text) and ink(text.trim_end()) == ink(text)

  start = text.size - text.trim_start().size
  blank_has_no_ink(text.bytes[..start])
  ink_joins(text.bytes[..start], text.trim_start())
  end = text.trim_end().size
  blank_has_no_ink(text.bytes[end..])
  ink_joins(text.trim_end(), text.bytes[end..])
}

pub proof fn ink_of_pieces(pieces: [Text], separator: [u8]) {
  require ink(separator).size == 0
  claim ink(pieces.join(separator)) == pieces.flat_map(piece => ink(piece))
}

pub proof fn part_of_part(text: [u8], part: [u8], inner: [u8]) {
  claim if text.contains(part) and part.contains(inner) { text.contains(inner) }

  prove every start in 0..text.size + 1 {
    every offset in 0..part.size + 1 {
      if appears_at(text, part, start) and appears_at(part, inner, offset) {
        appears_at(text, inner, start + offset)
      }
    }
  }
}

pub proof fn sum_has_parts(first: [u8], second: [u8]) {
  claim (first + second).contains(first) and (first + second).contains(second)

  prove appears_at(first + second, first, 0) and appears_at(first + second, second, first.size)
}

pub proof fn join_has_parts(parts: [[u8]], separator: [u8]) {
  decreases parts.size
  claim every part in parts { parts.join(separator).contains(part) }

  if parts.size == 1 { prove appears_at(parts[0], parts[0], 0) }
  if parts.size > 1 {
    earlier = parts[..parts.size - 1]
    join_has_parts(earlier, separator)
    prove appears_at(parts.join(separator), earlier.join(separator), 0)
    sum_has_parts(earlier.join(separator) + separator, parts[parts.size - 1])
    prove every part in earlier { parts.join(separator).contains(part) } by {
      part_of_part(parts.join(separator), earlier.join(separator), part)
    }
  }
}

pub proof fn join_has_inner(parts: [[u8]], separator: [u8], inner: [u8]) {
  require any part in parts { part.contains(inner) }
  claim parts.join(separator).contains(inner)

  join_has_parts(parts, separator)
  if parts.first_where(part => part.contains(inner)) is some(part) {
    part_of_part(parts.join(separator), part, inner)
  }
}

// The rows as they're written in a file.
pub spec fn written(rows: [Text]) -> [u8] { rows.flat_map(row => row + "\n") }

pub proof fn written_has_runs(rows: [Text], start: Int, end: Int) {
  require 0 <= start <= end <= rows.size
  claim written(rows).contains(written(rows[start..end]))

  prove rows == rows[..start] + rows[start..end] + rows[end..]
  prove written(rows) == written(rows[..start]) + written(rows[start..end]) + written(rows[end..])
  prove appears_at(written(rows), written(rows[start..end]), written(rows[..start]).size)
}

pub spec fn has_rows_of(file: [u8], part: [u8]) -> Bool {
  every rows: List<Text> {
    if part.contains(written(rows)) { file.contains(written(rows)) }
  }
}

pub proof fn whole_has_rows(file: [u8], part: [u8]) {
  require file.contains(part)
  claim has_rows_of(file, part)

  prove every rows: List<Text> {
    if part.contains(written(rows)) { file.contains(written(rows)) }
  } by {
    part_of_part(file, part, written(rows))
  }
}
