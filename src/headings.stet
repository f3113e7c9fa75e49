// Finds the title and the byline at the top of a poem.
import ./doubts { Query }
import ./envelopes { Envelope }
import ./lines { Line, words_of }
import ./phrases { is_capitalized, is_name, keys }
import ./text_facts { ink }
import ./words { Word, wording }

// `size` is the number of lines that the heading takes up.
pub data Heading { size: Size = 0, title: Text? = none, byline: Text? = none, query: Query? = none }

// Says whether the words are just this title and this byline, apart from "Title:" and "by".
pub spec fn Heading.is_all_of(self, top: [Word]) -> Bool {
  any cut in 0..top.size + 1 { @has_title(top[..cut]) and @has_byline(top[cut..]) }
}

spec fn Heading.has_title(self, line: [Word]) -> Bool {
  title = @title else return line.size == 0
  ink(title) == wording(line)
    or (line.size > 0
      and line[0].text.lower_ascii() == "title:"
      and ink(title) == wording(line[1..]))
}

spec fn Heading.has_byline(self, line: [Word]) -> Bool {
  name = @byline else return line.size == 0
  line.size > 0 and ink(name) == wording(line[1..])
}

pub spec fn Heading.is_at_top_of(self, poem: [Line]) -> Bool {
  @size <= poem.size
    and @size == Int(@title is not none) + Int(@byline is not none)
    and (@title is none or @has_title(poem[0].words))
    and (@byline is none or @has_byline(poem[@size - 1].words))
}

proof fn lines_make_heading(heading: Heading, poem: [Line]) {
  require heading.is_at_top_of(poem)
  claim heading.is_all_of(words_of(poem[..heading.size]))

  title_size = Int(heading.title is not none)
  top = words_of(poem[..heading.size])
  cut = words_of(poem[..title_size]).size
  prove heading.has_title(top[..cut]) and heading.has_byline(top[cut..])
}

pub fn find(poem: [Line], envelope: Envelope) -> Heading {
  // A heading never takes the whole poem.
  claim result.size == 0 or result.size < poem.size
  claim result.is_at_top_of(poem)
  claim result.is_all_of(words_of(poem[..result.size])) by { lines_make_heading(result, poem) }

  if poem.size < 2 { return Heading {} }
  first = poem[0].text()
  if byline(poem, envelope, 0) is some(name) { return Heading { size: 1, byline: name } }

  title = if poem[0].words is [label, _, ..] and label.text.lower_ascii() == "title:" {
    after_label(poem[0])
  } else {
    first
  }

  if byline(poem, envelope, 1) is some(name) { return Heading { size: 2, title, byline: name } }
  if title != first { return Heading { size: 1, title } }

  if not envelope.title.is_empty() and keys(first) == keys(envelope.title) {
    return if poem[1].follows_gap() {
      Heading { size: 1, title }
    } else {
      Heading { query: :title_repeated }
    }
  }

  if not could_be_title(poem) { return Heading {} }
  match (is_title_case(poem[0]), envelope.title.is_empty()) {
    (true, true) => Heading { size: 1, title }
    (false, false) => Heading {}
    else => Heading { size: 1, title, query: :title_guessed }
  }
}

// Keeps those of its lines that are within the first `count` words of the poem.
pub fn Heading.within(self, poem: [Line], count: Int) -> Heading {
  proved require @is_at_top_of(poem)
  claim result.size <= @size and (result.size == 0 or words_of(poem[..result.size]).size <= count)
  claim result.is_all_of(words_of(poem[..result.size])) by { lines_make_heading(result, poem) }

  if @size == 0 or lines.word_count(poem[..@size]) <= count { return self }
  if @size == 2 and lines.word_count(poem[..1]) <= count {
    Heading { size: 1, title: @title }
  } else {
    Heading {}
  }
}

// Returns the name in "by Ana Ruiz", if that's the line at `at` and the poem goes on below it.
fn byline(poem: [Line], envelope: Envelope, at: Size) -> Text? {
  claim if result is not none { at + 1 < poem.size }
  claim if result is some(name) { ink(name) == wording(poem[at].words[1..]) }

  next = try poem.get(at + 1)
  if keys(poem[at].words[0].text) != ["by"] { return none }
  parts = poem[at].words[1..]
  name = after_label(poem[at])

  // The account may be a parent's, so any full name will do between a title and a gap.
  is_full_name = 2 <= parts.size <= 4 and parts.all(part => is_capitalized(part.text))
  is_under_title = at == 1 and is_title_case(poem[0]) and next.follows_gap()
  if is_name(keys(name), envelope.poet) or (is_full_name and is_under_title) { name } else { none }
}

fn after_label(line: Line) -> Text {
  claim ink(result) == wording(line.words[1..])

  rest = words.as_text(line.words[1..])
  proof text_facts.trimming_keeps_ink(rest)
  rest.trim_start()
}

const longest_title_words = 8

// The gap has to be wider than the next one, since some mail has a gap after every line.
fn could_be_title(poem: [Line]) -> Bool {
  poem is [first, second, third, ..]
    and second.words[0].breaks > third.words[0].breaks
    and first.words.size <= longest_title_words
    and not is_section_number(first.text())
    and first.text().bytes.last() is not some(',' | '.' | ';' | ':')
}

fn is_section_number(text: Str) -> Bool { text is "I" | "i" | "1" }

fn is_title_case(line: Line) -> Bool {
  is_capitalized(line.words[0].text)
    and line.words.all(word => word.text.char_count() <= 4 or is_capitalized(word.text))
}
