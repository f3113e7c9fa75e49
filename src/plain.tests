import ./samples { full_row }

fn fixed(text: Str) -> List<Word> { read(Plain { text }) }

fn flowed(text: Str, deletes_space: Bool = false) -> Text {
  words.as_text(read(Plain { text, is_flowed: true, deletes_space }))
}

fn suspects(text: Str) -> List<(Text, words.Suspect)> {
  fixed(text).filter_map(word => (word.text, try word.suspect))
}

test "lines, indents, gaps and runs of spaces are kept" {
  expect words.as_text(fixed("\n\nrain  \r\n  on   tin\r\r\tagain\u{a0}now\x0cend\n"))
    == "rain\n  on   tin\n\n    again now\nend"
}

test "control codes and cursor marks are dropped, but joiners are kept" {
  expect words.as_text(fixed("\u{feff}a\x1bb \u{200b} 👩\u{200d}🚀")) == "ab  👩\u{200d}🚀"
}

test "flowed rows run on" {
  expect flowed("{full_row} \nto the sea\nand back") == "{full_row} to the sea\nand back"
  expect flowed("{full_row} \nstream", deletes_space: true) == "{full_row}stream"
  expect flowed("{full_row} \n\nsea") == "{full_row}\n\nsea"
}

test "the space that escapes a flowed row isn't an indent" {
  expect flowed(" From here\n   to there") == "From here\n  to there"
}

test "a poet's stray space doesn't join two short lines" {
  found = read(Plain { text: "rain \nfalls", is_flowed: true })
  expect found[1] == Word { text: "falls", breaks: 1, doubts: [:flowed_early] }
}

test "a break after a full row is suspect, and so is a blank line" {
  expect suspects("{full_row}\nto the sea\nand back\n\nhome") == [("to", :wrap), ("home", :padding)]
  expect suspects("{full_row}\n  to the sea") == []
}

test "every visible character is read, in order" (
  text: Text,
  is_flowed: Bool,
  deletes_space: Bool,
) {
  letters = text.char_list().filter(char => not char.is_space() and is_visible(char))
  found = read(Plain { text, is_flowed, deletes_space })
  expect found.flat_map(word => word.text.char_list()) == letters
}

fn is_visible(char: Char) -> Bool {
  unicode.category(char).label != "Cc" and char is not '\u{200b}' | '\u{feff}'
}

test "a stray space doesn't join two short lines in another alphabet" {
  text = "дождь стучит по крыше всю ночь"
  expect flowed("{text} \nкак будто") == "{text}\nкак будто"
}

test "a wide signature or attribution doesn't hide a wrap" {
  below = each("-- \n{full_row} {full_row}", "{full_row} {full_row} wrote:\n\n> hi")
  text = "{full_row}\nto the sea\n\n{below}"
  expect suspects(text).has(("to", :wrap)) and not fixed(text).any(word => word.is_past_wide_row)
}

type WordCount = Int where 0 <= it <= 18
data Row { words: WordCount, ends_with_space: Bool }

test "the guesses about breaks are the same in any alphabet" (rows: List<Row>, is_flowed: Bool) {
  text = rows
    .map(row => " rain".repeat(row.words).trim() + " ".repeat(Int(row.ends_with_space)))
    .join("\n")
  spelling = each("дожд", "ràîñ", "雨天")
  other = read(Plain { text: text.replace("rain", spelling), is_flowed })
  expect other.map(word => Word { ..word, text: "rain" }) == read(Plain { text, is_flowed })
}
