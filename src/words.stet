// A text as words, each with the spacing that comes before it. Recovering a poem changes only the
// spacing, which is how its spelling, capitals and punctuation stay as they were sent.
import unicode
import ./doubts { Doubt }
import ./text_facts { ink }

// How a mail program may have caused a break.
pub type Suspect =
  | wrap     // The line before it was full.
  | padding  // One blank line may only be the margin of a paragraph.

// What a mail program may mark as added to the student's own text.
pub type Appended = quotation | signature

pub data Word {
  text: Text,
  breaks: Size = 0,  // 0 within a line, 1 at the start of one, and one more for each blank line.
  spaces: Size = 0,  // At the start of a line, this is its indent.
  suspect: Suspect? = none,
  doubts: List<Doubt> = [],
  appended: Appended? = none,
  is_past_wide_row: Bool = false,  // It's on or below a row that's too wide to have been wrapped.
}

pub spec fn same_wording(first: [Word], second: [Word]) -> Bool {
  first.size == second.size and every at in 0..first.size { first[at].text == second[at].text }
}

pub spec fn wording(words: [Word]) -> [u8] { words.flat_map(word => ink(word.text)) }

pub proof fn same_words_same_ink(first: [Word], second: [Word]) {
  require same_wording(first, second)
  claim wording(first) == wording(second)
}

// Writes the words out with their spacing.
pub fn as_text(words: [Word]) -> Text {
  claim ink(result) == wording(words)

  var text = ""
  for at, word in words {
    proof text_facts.spacing_has_no_ink(word.breaks)
    if at > 0 { text.add("\n".repeat(word.breaks)) }
    text.add(" ".repeat(word.spaces) + word.text)
  }

  text
}

// Whole words as they were sent, whatever the spacing between them.
pub type Phrase = List<Text>

pub fn starts_with(all: [Word], phrase: [Text]) -> Bool {
  phrase.size <= all.size and every at, text in phrase { all[at].text == text }
}

// Returns every position at which the phrase begins.
pub fn places(all: [Word], phrase: [Text]) -> List<Size> {
  claim every at in 0..all.size { result.has(at) == starts_with(all[at..], phrase) }

  var found = List<Size>()
  for at in 0..all.size {
    if starts_with(all[at..], phrase) { found.push(at) }
  }

  found
}

const tab_columns = 4

// A text's characters, apart from white space, control codes and zero-width spaces.
pub spec fn visible(text: [u8]) -> [Int] { utf8_chars(text).filter(code => is_visible(code)) }

pub spec fn is_visible(code: Int) -> Bool {
  code > ' '
    and not (0x7f <= code <= 0xa0
      or 0x2000 <= code <= 0x200b
      or code is 0x1680 | 0x2028 | 0x2029 | 0x202f | 0x205f | 0x3000 | 0xfeff)
}

pub spec fn characters(words: [Word]) -> [Int] { words.flat_map(word => utf8_chars(word.text)) }

// Splits characters into words. `next` is the word in progress.
pub type Writer {
  words: List<Word>,
  next: Word,
  pub appending: Appended? = none,
  pub is_past_wide_row: Bool = false,
}

pub spec fn Writer.so_far(self) -> [Int] { characters(@words) + utf8_chars(@next.text) }

pub fn Writer.new() -> Writer {
  claim result.so_far().size == 0

  Writer { words: [], next: Word { text: "" } }
}

pub fn Writer.add(edit self, text: Str) {
  claim @so_far() == (old self).so_far() + visible(text)

  for char in text.chars {
    invariant @so_far() + visible(_rest) == (old self).so_far() + visible(text)

    @add_char(char)
  }
}

pub fn Writer.add_char(edit self, char: Char) {
  claim @so_far() == (old self).so_far() + if is_visible(Int(char)) { [Int(char)] } else { [] }

  if char is '\n' | '\x0b' | '\x0c' | '\u{85}' | '\u{2028}' | '\u{2029}' {
    @break_line()
  } else if char.is_space() {
    @add_spaces(if char == '\t' { tab_columns } else { max(unicode.char_width(char), 1) })
  } else if not is_debris(char) {
    @next.text.push_char(char)
    @next.appended = @appending
    @next.is_past_wide_row = @is_past_wide_row
  }
}

// Control codes, and the invisible characters that editors leave to hold the cursor's place.
fn is_debris(char: Char) -> Bool {
  char is '\0'..='\x1f' | '\x7f'..='\u{9f}' | '\u{200b}' | '\u{feff}'
}

pub fn Writer.add_spaces(edit self, count: Size) {
  @end_word()
  @next.spaces += count
}

pub fn Writer.break_line(edit self) {
  @end_word()
  @next.breaks += 1
  @next.spaces = 0
}

// Marks the break that was just made.
pub fn Writer.suspect(edit self, cause: Suspect) { @next.suspect = cause }

pub fn Writer.doubt(edit self, doubt: Doubt) { @next.doubts.push(doubt) }

fn Writer.end_word(edit self) {
  claim @so_far() == (old self).so_far() and @next.text.size == 0

  if @next.text.is_empty() { return }
  if @words.is_empty() { @next = Word { ..@next, breaks: 1, suspect: none } }

  @words.push(replace(edit @next, Word { text: "" }))
}

pub fn Writer.finish(take self) -> List<Word> {
  claim characters(result) == (old self).so_far()

  var writer = self
  writer.end_word()
  take writer.words
}

// A header or an option may hold line breaks and control codes, which would spoil a page.
pub fn one_line(text: Str) -> Text {
  var writer = Writer.new()
  writer.add(text)
  writer.finish().map(word => word.text).join(" ")
}
