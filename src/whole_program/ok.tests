// What the answer `ok` settles, and what it doesn't.
import /src/printing { answered }
import /src/samples { chat, from, from_ana, from_ben, rain, snow, wrapped }

test "ok settles a slip, but not its revision's, and not a remark" {
  messages = [
    from_ana(4, "Rain", wrapped),
    from_ana(5, "Rain", wrapped.replace("stays", "sleeps")),
    from_ben(4, "Snow", snow),
    from_ben(5, "Re: Snow", chat),
    from("Zoe Park", 4, "Window", wrapped),
  ]
  made = answered(messages, "message 1 ana@x\nok\nmessage 3 ben@x\nok\nmessage 5 zoe@x\nok", 10)
  expect made.summary
    == "Printed 3 poems on 4 pages, with 2 proof slips. No poem was taken from 1 message: see set-aside.txt."
  expect made.slip_text().contains("from message 2 Line 1:")
  expect made.slip_text().contains("from message 3 Message 4 was taken as a remark")
}

test "ok settles fewer lines and a guessed replacement, but not an indent that was made smaller" {
  stairs = "{wrapped}\n{" ".repeat(80)}to the cellar door"
  messages = [from_ana(4, "Rain", "{snow}\n{snow}"), from_ana(5, "Rain", wrapped)]
  expect answered(messages, "").slip_text().contains("fewer lines")
  expect answered(messages, "message 2 ana@x\nok").has_no_slip()

  made = answered([from_ana(4, "Rain", snow), from_ana(4, "Rain", stairs)], "message 2 ana@x\nok")
  expect made.slip_text().contains("from message 2 Line 6: This doesn't fit the page")
}

test "ok doesn't make a poem of a very short reply" {
  messages = [
    from_ana(4, "Rain", rain),
    from_ana(5, "Re: Rain", "the rain comes knocking like it lives here"),
  ]
  expect answered(messages, "message 2 ana@x\nok") == answered(messages, "")
}
