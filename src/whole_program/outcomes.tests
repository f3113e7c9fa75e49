// Which messages are counted, and what messages.txt says of each.
import /src/mail { Message, Plain }
import /src/printing { printed }
import /src/samples { chat, from_ana, rain, snow }

test "the teacher's own messages are skipped" {
  request = Message {
    ..from_ana(1, "Poems", "Send one.\nAny will do."),
    address: "Lee@school.example",
  }

  expect printed([request], teachers: ["lee@School.example"]).summary
    == "Printed 0 poems on 1 page, with 0 proof slips."
}

test "only students' damaged messages are counted" {
  cut_off = Message { ..from_ana(1, "Rain", rain), damage: "cut off" }
  messages = [cut_off, Message { ..cut_off, address: "lee@x" }, from_ana(2, "Snow", snow)]
  expect printed(messages, teachers: ["lee@x"]).damaged_count == 1
}

test "messages.txt says what became of each student's message, in the mailbox's order" {
  messages = [
    Message { ..from_ana(1, "Poems", "Send one.\nAny will do."), address: "lee@x" },
    from_ana(2, "Rain", rain),
    from_ana(4, "Re: Rain", chat),
    Message { ..from_ana(3, "Rain\nagain", "{rain} in"), address: "Ana@X" },
    Message { plain: Plain { text: snow } },
  ]
  expect printed(messages, teachers: ["lee@x"]).messages.lines() == [
    "message 2 ana@x",
    "# “Rain”: replaced by message 4",
    "",
    "message 3 ana@x",
    "# “Re: Rain”: no poem",
    "",
    "message 4 ana@x",
    "# “Rain again”: on page 2",
    "",
    "message 5 -",
    "# No subject: on page 3",
  ]
}
