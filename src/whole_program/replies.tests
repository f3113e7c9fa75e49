// Which replies are poems, and which are only remarks on one.
import /src/mail { Message }
import /src/printing { printed }
import /src/samples { chat, from_ana, from_ben, rain, snow, song }

const one_remark = "Printed 1 poem on 2 pages, with 1 proof slip. No poem was taken from 1 message: see set-aside.txt."

test "a chatty reply is set aside, and the poem that it follows gets a slip" {
  messages = [from_ana(1, "Poem: Rain", rain), from_ana(2, "Re: Poem: Rain", chat)]
  made = printed(messages)
  expect made.poems() == [("Rain", rain)]
  expect made.summary == one_remark and made.sets_aside(chat)
  expect made.slip_text().contains("Message 2 was taken as a remark")
  expect made.slip_text().contains("A new poem or a complete rewrite needs its title at the top")
}

test "a reply follows a poem whose subject gave no title" {
  answer = "yes thats right\nthe break after knocking is mine\ni checked it again"
  messages = [from_ana(1, "my poem", "Tin Roof\n\n{rain}"), from_ana(2, "Re: my poem", answer)]
  made = printed(messages)
  expect made.poems() == [("Tin Roof", rain)]
  expect made.summary == one_remark and made.sets_aside(answer)
}

test "the slip about a remark goes to the poem's latest revision" {
  messages = [
    from_ana(1, "Poem: Rain", rain),
    from_ana(2, "Re: Poem: Rain", chat),
    from_ana(3, "Re: Poem: Rain", "{rain} in"),
  ]
  made = printed(messages)
  expect made.poems() == [("Rain", "{rain} in")]
  expect made.summary == one_remark and made.sets_aside(chat)
  expect made.slip_text().contains("from message 3 Message 2 was taken as a remark")
}

test "a rewrite with its title, and a reply to the call for poems, are poems" {
  messages = [
    from_ana(1, "Poem: Rain", rain),
    from_ana(2, "Re: Poem: Rain", "Rain\n\n{snow}"),
    from_ben(2, "Re: Winter anthology", song),
  ]
  made = printed(messages)
  expect made.poems() == [("Rain", snow), ("Untitled", song)]
  expect made.summary == "Printed 2 poems on 3 pages, with 1 proof slip."
}

test "a remark's whole text is listed in order" {
  reply = "Hi Ms. Lee,\n\nby Ana\n{chat}\n\nThanks,\nAna\n\n> Lovely!"
  made = printed([from_ana(1, "Rain", rain), from_ana(2, "Re: Rain", reply)])
  expect made.set_aside.lines() == [
    "Message 2, from Ana Ruiz <ana@x>: Re: Rain",
    "  No poem was taken from this message.",
    "  Greeting:",
    "    | Hi Ms. Lee,",
    "  Text:",
    "    | by Ana",
    "    | Thanks for the comments on it.",
    "    | I think I want to keep it the way it is.",
    "    | See you on Monday.",
    "  Sign-off:",
    "    | Thanks,",
    "    | Ana",
    "  Quotation or signature:",
    "    | > Lovely!",
  ]
}

test "a chatty reply is set aside when a mail server has tagged its subject, or Re: has no space" {
  (subject, reply) = each(("[EXTERNAL] Rain", "[EXTERNAL] Re: Rain"), ("Rain", "Re:Rain"))
  messages = [from_ana(1, subject, rain), Message { ..from_ana(2, reply, chat), is_reply: true }]
  expect printed(messages).summary == one_remark
}

test "a couplet that's corrected in a reply is printed, and other very short replies aren't" {
  corrected = "The fog is a coat.\nNobody wears it."
  messages = [
    from_ana(4, "Fog", "The fog is a coat.\nNobody wares it."),
    from_ana(5, "Re: Fog", corrected),
    from_ana(6, "Re: Fog", "Did you get it?"),
  ]
  made = printed(messages)
  expect made.poems() == [("Fog", corrected)] and made.sets_aside("Did you get it?")
  expect made.summary == one_remark
  expect made.slip_text().contains("short enough to be a note")
    and not made.slip_text().contains("remark")
}
