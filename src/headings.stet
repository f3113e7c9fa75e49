// Finds the title and the byline at the top of a poem.
import ./doubts { Query }
import ./greetings { Envelope }
import ./lines { Line }
import ./phrases { is_capitalized, is_name, keys }
import ./words

// `size` is the number of lines that the heading takes up.
pub data Heading { size: Size = 0, title: Text? = none, byline: Text? = none, query: Query? = none }

pub fn find(poem: [Line], envelope: Envelope) -> Heading {
  // A heading never takes the whole poem.
  claim result.size == 0 or result.size < poem.size

  if poem.size < 2 { return Heading {} }
  first = poem[0].text()
  if byline(poem, envelope, 0) is some(name) { return Heading { size: 1, byline: name } }

  title = if poem[0].words is [label, _, ..] and label.text.lower_ascii() == "title:" {
    words.as_text(poem[0].words[1..]).trim()
  } else {
    first
  }

  if byline(poem, envelope, 1) is some(name) { return Heading { size: 2, title, byline: name } }
  if title != first { return Heading { size: 1, title } }

  if not envelope.title.is_empty() and keys(first) == keys(envelope.title) {
    return if poem[1].follows_gap() {
      Heading { size: 1, title }
    } else {
      Heading { query: :title_repeated }
    }
  }

  if not could_be_title(poem) { return Heading {} }
  match (is_title_case(poem[0]), envelope.title.is_empty()) {
    (true, true) => Heading { size: 1, title }
    (false, false) => Heading {}
    else => Heading { size: 1, title, query: :title_guessed }
  }
}

// Returns the name in "by Ana Ruiz", if that's the line at `at` and the poem goes on below it.
fn byline(poem: [Line], envelope: Envelope, at: Size) -> Text? {
  claim if result is not none { at + 1 < poem.size }

  next = try poem.get(at + 1)
  if keys(poem[at].words[0].text) != ["by"] { return none }
  parts = poem[at].words[1..]
  name = words.as_text(parts).trim()

  // The account may be a parent's, so any full name will do between a title and a gap.
  is_full_name = 2 <= parts.size <= 4 and parts.all(part => is_capitalized(part.text))
  is_under_title = at == 1 and is_title_case(poem[0]) and next.follows_gap()
  if is_name(keys(name), envelope.poet) or (is_full_name and is_under_title) { name } else { none }
}

const longest_title_words = 8

// The gap has to be wider than the next one, since some mail has a gap after every line.
fn could_be_title(poem: [Line]) -> Bool {
  poem is [first, second, third, ..]
    and second.words[0].breaks > third.words[0].breaks
    and first.words.size <= longest_title_words
    and not is_section_number(first.text())
    and first.text().bytes.last() is not some(',' | '.' | ';' | ':')
}

fn is_section_number(text: Str) -> Bool { text is "I" | "i" | "1" }

fn is_title_case(line: Line) -> Bool {
  is_capitalized(line.words[0].text)
    and line.words.all(word => word.text.char_count() <= 4 or is_capitalized(word.text))
}
