// The numbers that a browser shows before a list's items.
pub type Numbering = digits | small_letters | capitals | small_roman | roman

// Takes a list's `type` attribute, or its style's `list-style-type`.
pub table named(name: Str) -> Numbering? {
  "1" or "decimal"                      => :digits
  "a" or "lower-alpha" or "lower-latin" => :small_letters
  "A" or "upper-alpha" or "upper-latin" => :capitals
  "i" or "lower-roman"                  => :small_roman
  "I" or "upper-roman"                  => :roman
  else                                  => none
}

const largest_roman = 3999

// A number that letters can't show is written in digits.
pub fn Numbering.text(self, number: Int) -> Text {
  match self {
    :small_letters if number > 0 => in_letters(number).lower_ascii()
    :capitals if number > 0 => in_letters(number)
    :small_roman if 0 < number <= largest_roman => in_roman(number).lower_ascii()
    :roman if 0 < number <= largest_roman => in_roman(number)
    else => "{number}"
  }
}

// A to Z, and then AA, AB and so on.
fn in_letters(number: Size) -> Text {
  if number == 0 { return "" }
  "{in_letters((number - 1) / 26)}{Char('A' + u8((number - 1) % 26))}"
}

const numerals: List<(Int, Text)> = [
  (1000, "M"),
  (900, "CM"),
  (500, "D"),
  (400, "CD"),
  (100, "C"),
  (90, "XC"),
  (50, "L"),
  (40, "XL"),
  (10, "X"),
  (9, "IX"),
  (5, "V"),
  (4, "IV"),
  (1, "I"),
]

fn in_roman(number: Size) -> Text {
  var text = "", rest: Int = number
  for (value, numeral) in numerals {
    text.add(numeral.repeat(rest / value))
    rest %= value
  }

  text
}
