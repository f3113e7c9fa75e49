// Compares wording without regard to capitals, accents or punctuation. Nothing here is printed.
import text_search
import unicode

pub fn keys(text: Str) -> List<Text> {
  unicode.words(text).map(word => letters_and_digits(word)).filter(word => not word.is_empty())
}

pub fn key(text: Str) -> Text { keys(text).join(" ") }

fn letters_and_digits(word: Str) -> Text {
  var kept = ""
  for char in text_search.fold(word).chars {
    if unicode.is_letter(char) or unicode.is_digit(char) { kept.push_char(char) }
  }

  kept
}

pub fn mentions(text: Str, phrases: [Text]) -> Bool {
  padded = " {key(text)} "
  phrases.any(phrase => padded.contains(" {phrase} "))
}

// Returns the keys that follow the longest of the phrases that the text begins with.
pub fn after(text: Str, phrases: [Text]) -> List<Text>? {
  padded = "{key(text)} "
  rests = phrases.filter_map(phrase => keys(try padded.strip_prefix("{phrase} ")))
  try rests.min_by(rest => rest.size)
}

pub fn is_capitalized(word: Str) -> Bool {
  word.char_list().first_where(char => unicode.is_letter(char)) is some(letter)
    and unicode.is_upper(letter)
}

pub fn ends_sentence(text: Str) -> Bool { text.bytes.last() is some('.' | '!' | '?' | ':') }

// Says whether the keys are all or part of a name, such as "ana" or "ana r" of "Ana Ruiz".
pub fn is_name(found: [Text], name: Str) -> Bool {
  parts = keys(name)
  found.any(word => word.size > 1 and parts.has(word))
    and found.all(word => parts.any(part => part == word or part.first_chars(1) == word))
}

// Says whether two names could be one person's, as "Ana R." and "Ana Ruiz" could.
pub fn names_agree(first: Str, second: Str) -> Bool {
  first == second or is_name(keys(first), second) or is_name(keys(second), first)
}
