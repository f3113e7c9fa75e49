import ./mail { Message, Plain }

fn poem(name: Str, subject: Str, text: Str) -> Submission {
  submissions.from_message(1, Message { name, subject, plain: Plain { text } })
}

test "each index is in alphabetical order, whatever the capitals, accents and quotes" {
  poems = [
    poem("Zoë", "apples", "“windfall” in the long wet grass\nagain"),
    poem("Émile", "", "Snow falls on the quiet lane\nagain"),
  ]
  expect text(poems, [2, 10], 30).lines() == [
    "  Index of poets",
    "  ──────────────",
    "  Émile: Untitled ......... 10",
    "  Zoë: apples .............. 2",
    "",
    "  Index of titles",
    "  ───────────────",
    "  apples (Zoë) ............. 2",
    "  Untitled (Émile) ........ 10",
    "",
    "  Index of first lines",
    "  ────────────────────",
    "  Snow falls on the quiet lane",
    "↳ ......................... 10",
    "  “windfall” in the long wet",
    "↳     grass ................ 2",
  ]
}

table Label | text: Str {
  short     | "Rain"
  wide      | "雨の日"
  long      | "the river goes on and on"
  unbroken  | "supercalifragilisticexpialidocious"
}

type NarrowWidth = Int where 30 <= it <= 40

test "the index has three entries for each poem, which end at the edge of the page" (
  entries: List<(Label, Label, u32)>,
  width: NarrowWidth,
) {
  poems =
    entries.map(((poet, title, _)) => poem(poet.text, title.text, "{title.text} falls\nagain"))
  pages: List<Size> = entries.map(((_, _, page)) => Size(page))
  rows = text(poems, pages, width).lines()
  expect rows.all(row => unicode.display_width(row) <= width)

  ends = rows.filter(row => row.contains(".. "))
  expect ends.all(row => unicode.display_width(row) == width)
  expect ends.filter_map(row => row.words().last()?.to_int()).sorted()
    == (pages + pages + pages).sorted()
}
