// Terms and lemmas for the claims about printed text. Nothing here runs.

// A text's spelling, capitals and punctuation, which is all of it but the spacing.
pub spec fn ink(text: [u8]) -> [u8] { text.filter(byte => byte > ' ') }

proof fn blank_has_no_ink(text: [u8]) {
  require every byte in text { byte <= ' ' }
  claim ink(text).size == 0
}

pub proof fn spacing_has_no_ink(count: Int) {
  claim ink(" ".repeat(count)).size == 0 and ink("\n".repeat(count)).size == 0
}

pub proof fn trimming_keeps_ink(text: Str) {
  claim ink(text.trim_start()) == ink(text) and ink(text.trim_end()) == ink(text)

  // What's cut from the start is blank.
  start = text.size - text.trim_start().size
  blank_has_no_ink(text.bytes[..start])

  // So is what's cut from the end.
  end = text.trim_end().size
  blank_has_no_ink(text.bytes[end..])
}

pub proof fn ink_of_pieces(pieces: [Text], separator: [u8]) {
  require ink(separator).size == 0
  claim ink(pieces.join(separator)) == pieces.flat_map(piece => ink(piece))
}

pub proof fn sum_has_parts(first: [u8], second: [u8]) {
  claim (first + second).contains(first) and (first + second).contains(second)
}

// The rows as they're written in a file.
pub spec fn written(rows: [Text]) -> [u8] { rows.flat_map(row => row + "\n") }

pub proof fn written_has_runs(rows: [Text], start: Int, end: Int) {
  require 0 <= start <= end <= rows.size
  claim written(rows).contains(written(rows[start..end]))
}
