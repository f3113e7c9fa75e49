import ./mail { Message, Plain }

fn poem(name: Str, subject: Str, text: Str) -> Submission {
  submissions.from_message(1, Message { name, subject, plain: Plain { text } })
}

test "each index is in alphabetical order, whatever the capitals, accents and quotes" {
  poems = [
    poem("Zoë", "apples", "“windfall” in the long wet grass\nagain"),
    poem("Émile", "", "Snow falls on the quiet lane\nagain"),
  ]
  expect text(poems, [2, 10], 30).lines() == [
    "  Index of poets",
    "  ──────────────",
    "  Émile: Untitled ......... 10",
    "  Zoë: apples .............. 2",
    "",
    "  Index of titles",
    "  ───────────────",
    "  apples (Zoë) ............. 2",
    "  Untitled (Émile) ........ 10",
    "",
    "  Index of first lines",
    "  ────────────────────",
    "  Snow falls on the quiet lane",
    "↳ ......................... 10",
    "  “windfall” in the long wet",
    "↳     grass ................ 2",
  ]
}
