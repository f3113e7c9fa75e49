import ./mail { Message, Plain }
import ./samples { full_row }

fn poem(text: Str, attachments: [Text] = []) -> Submission {
  submissions.from_message(7, Message {
    name: "Ana",
    subject: "River",
    plain: Plain { text },
    attachments,
  })
}

test "a slip shows each guess in its place" {
  poems = [poem("sure\nof this"), poem("{full_row}\nto the sea\n{full_row}\nAnd back", ["map.png"])]
  expect text(poems, [2, 3], 60).lines() == [
    "  Proof slip for Ana",
    "  ──────────────────",
    "  River, on page 3, from message 7",
    "",
    "  The message has an attachment, which wasn't opened.",
    "",
    "  Line 1: The email broke a full line here. That looks like",
    "  the mail program, so it was joined.",
    "      the mill and down ‖ to the sea",
    "",
    "  Line 3: This break follows a full line, so it may be the",
    "  mail program's. It was kept.",
    "      the mill and down ‖ And back",
    "",
    "  If anything is wrong, send the whole poem again.",
  ]
}

test "slips have a line to cut along between them" {
  doubtful = poem("{full_row}\nstream")
  expect text([doubtful, doubtful], [2, 3], 30).count("\n- - - ") == 1
}

expect text([poem("sure\nof this")], [2], 30) == "  Nothing is in doubt.\n"

type NarrowWidth = Int where 30 <= it <= 40

test "no row of the slips is wider than the page" (name: Text, subject: Text, width: NarrowWidth) {
  message = Message { name, subject, plain: Plain { text: "{full_row}\n{"雨".repeat(30)}" } }
  doubtful = submissions.from_message(7, message)
  rows = text([doubtful, doubtful], [2, 3], width).lines()
  expect rows.all(row => unicode.display_width(row) <= width)
}
