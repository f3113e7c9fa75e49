// Builds the inputs that several modules' tests use.
import ./mail { Message, Plain, Tag, Token }

// These three poems have no wording in common, and none is twice as long as another.
pub const rain = "the rain comes knocking\nlike it lives here\n    and i let it"
pub const snow = "snow on the bus stop\nnobody speaks at all\none dog barks at it"
pub const song = "my sister hums a song\nwhile drying every plate\nand the kitchen listens"

pub const whole_rain = "{rain}\n\nall night it counts\nthe nails in the roof"

pub const chat =
  "Thanks for the comments on it.\nI think I want to keep it the way it is.\nSee you on Monday."

// No word fits after this row at the narrowest margin, so a break below it may be a wrap.
pub const full_row = "the river goes on and on under the bridge and past the mill and down"
pub const below_wrap = "here with us\nand i let it in\nand it stays\nuntil morning"
pub const wrapped = "{full_row}\n{below_wrap}"

// This row is too wide to have been wrapped.
pub const disclaimer = "This email is from a Springfield School District student account. If you received it in error, delete it."

// A plain message to Dana Lee. Ben Okafor's address is ben@x, and so on.
pub fn from(name: Str, day: Int, subject: Str, text: Str) -> Message {
  Message {
    name,
    address: "{name.cut(' ').0.lower_ascii()}@x",
    recipient_names: ["Dana Lee"],
    subject,
    sent: Moment.epoch() + 24h * day,
    plain: Plain { text },
  }
}

pub fn from_ana(day: Int, subject: Str, text: Str) -> Message {
  from("Ana Ruiz", day, subject, text)
}

pub fn from_ben(day: Int, subject: Str, text: Str) -> Message {
  from("Ben Okafor", day, subject, text)
}

// A stand-in for html.parser, for tags whose attributes are written as `<p style='margin:0'>`.
pub fn html(source: Str) -> List<Token> {
  var tokens = List<Token>()
  for at, piece in source.split('<').list() {
    (inside, after) = piece.cut('>')
    if at > 0 { tokens.push(tag(inside)) }
    tokens.push(:text((after else inside).replace("&nbsp;", "\u{a0}")))
  }

  tokens
}

fn tag(inside: Str) -> Token {
  if inside.strip_prefix("/") is some(name) { return :close(name) }
  (name, rest) = inside.cut(' ')
  var attributes = Map<Text, Text>()
  for pair in (rest else "").split('\'').list().chunks(2) {
    if pair is [key, value] { attributes[key.trim().trim_suffix("=")] = value }
  }

  :open(Tag { name, attributes })
}
