// Terms and lemmas for the claims about printed text. Nothing here runs.

// A text's spelling, capitals and punctuation, which is all of it but the spacing.
pub spec fn ink(text: [u8]) -> [u8] { text.filter(byte => byte > ' ') }

pub proof fn ink_joins(first: [u8], second: [u8]) {
  claim ink(first + second) == ink(first) + ink(second)
}

proof fn blank_has_no_ink(text: [u8]) {
  require every byte in text { byte <= ' ' }
  claim ink(text).size == 0
}

pub proof fn spacing_has_no_ink(count: Int) {
  claim ink(" ".repeat(count)).size == 0 and ink("\n".repeat(count)).size == 0

  blank_has_no_ink(" ".repeat(count))
  blank_has_no_ink("\n".repeat(count))
}

pub proof fn trimming_keeps_ink(text: Str) {
  claim ink(text.trim_start()) == ink(text) and ink(text.trim_end()) == ink(text)

  start = text.size - text.trim_start().size
  blank_has_no_ink(text.bytes[..start])
  ink_joins(text.bytes[..start], text.trim_start())
  end = text.trim_end().size
  blank_has_no_ink(text.bytes[end..])
  ink_joins(text.trim_end(), text.bytes[end..])
}

pub proof fn ink_of_pieces(pieces: [Text]) {
  claim ink(pieces.join("")) == pieces.flat_map(piece => ink(piece))
}
