// Builds the inputs that several modules' tests use.
import ./mail { Tag, Token }

// A stand-in for html.parser, for tags whose attributes are written as `<p style='margin:0'>`.
pub fn html(source: Str) -> List<Token> {
  var tokens = List<Token>()
  for at, piece in source.split('<').list() {
    (inside, after) = piece.cut('>')
    if at > 0 { tokens.push(tag(inside)) }
    tokens.push(:text((after else inside).replace("&nbsp;", "\u{a0}")))
  }

  tokens
}

fn tag(inside: Str) -> Token {
  if inside.strip_prefix("/") is some(name) { return :close(name) }
  (name, rest) = inside.cut(' ')
  var attributes = Map<Text, Text>()
  for pair in (rest else "").split('\'').list().chunks(2) {
    if pair is [key, value] { attributes[key.trim().trim_suffix("=")] = value }
  }

  :open(Tag { name, attributes })
}
