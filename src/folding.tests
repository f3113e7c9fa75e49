test "a line that just fits isn't folded" {
  expect rows("x".repeat(8), 20, 30) == [" ".repeat(22) + "x".repeat(8)]
}

test "a wide line is folded at a space, with a mark and a hanging indent" {
  expect rows("the river goes on and on  under the bridge and past the mill", 2, 30)
    == ["    the river goes on and on", "↳       under the bridge and", "↳       past the mill"]
}

test "a wide word is cut between characters, with no hyphen" {
  expect rows("e\u{301}".repeat(29), 0, 30) == ["  " + "e\u{301}".repeat(28), "↳     e\u{301}"]
  expect rows("雨".repeat(15), 0, 30) == ["  " + "雨".repeat(14), "↳     雨"]
}

test "a poet's own arrow isn't where the mark goes" { expect rows("↳ here", 0, 30) == ["  ↳ here"] }

table Fragment | text: Str {
  word         | "river"
  long_word    | "supercalifragilisticexpialidocious"
  space        | " "
  gap          | "                                 "
  wide         | "雨"
  accent       | "\u{301}"
  family       | "👩\u{200d}👩\u{200d}👧"
  flag         | "🇰"
  jamo         | "ᄀᄀᄀᄀᄀᄀᄀᄀᄀ"
}

type NarrowWidth = Int where 30 <= it <= 40

test "no row is too wide, and no character is lost" (
  fragments: List<Fragment>,
  indent: u8,
  width: NarrowWidth,
) {
  text = fragments.map(fragment => fragment.text).join("").trim()
  found = rows(text, indent, width)
  expect found.all(each => unicode.display_width(each) <= width)
  expect found.join("").replace("↳", "").replace(" ", "") == text.replace(" ", "")
}

test "a piece that turns out too wide is shortened, between characters" {
  expect shortened_to_fit("↳ ", "雨".repeat(20), 31) == "雨".repeat(14)
  expect shortened_to_fit("↳ ", "rain ", 30) == "rain "
}

type WordSize = Int where 1 <= it <= 10

test "a line of short words is folded between them, and each row is as full as it can be" (
  sizes: List<WordSize>,
  indent: u8,
  width: NarrowWidth,
) {
  sent = sizes.map(size => "é".repeat(size))
  found = rows(sent.join(" "), indent, width)
  printed = found.map(each => each.trim_prefix("↳").words().map(word => copy word))
  expect printed.flatten() == sent
  for at in 1..found.size {
    expect "{found[at - 1]} {printed[at][0]}".char_count() > width
  }
}
