// The answers `drop` and `keep`.
import /src/mail { Message }
import /src/printing { Printout, answered }
import /src/samples { chat, from_ana, from_ben, rain, snow, whole_rain }

test "a dropped revision or remark is set aside, replaces nothing and causes no slip" {
  reply = each("{rain} in", chat)
  messages = [from_ana(4, "Rain", whole_rain), from_ana(5, "Re: Rain", reply)]
  expect not answered(messages, "").has_no_slip()

  made = answered(messages, "message 2 ana@x\ndrop")
  expect made.poems() == [("Rain", whole_rain)] and made.sets_aside(reply) and made.has_no_slip()
  expect made.summary.ends_with("No poem was taken from 1 message: see set-aside.txt.")
  expect made.messages.ends_with("# “Re: Rain”: no poem\n")
}

test "a dropped draft isn't compared with its revision" {
  messages = [from_ana(4, "Rain", "Tin Roof\n\n{whole_rain}"), from_ana(5, "Rain", rain)]
  made = answered(messages, "message 1 ana@x\ndrop")
  expect made.poems() == [("Rain", rain)] and made.has_no_slip()
  expect made.sets_aside("Tin Roof\n\n{whole_rain}")
}

const withdrawal = "Please leave it out of the book.\nIt is about my parents splitting up.\nI do not want the class to know."

test "a remark on a dropped poem is set aside with it, and causes no slip" {
  messages = [
    from_ana(4, each("Rain", "Poem: Rain"), rain),
    from_ana(5, "Re: Rain", withdrawal),
    from_ben(4, "Snow", snow),
  ]
  made = answered(messages, "message 1 ana@x\ndrop")
  expect made.poems() == [("Snow", snow)] and made.has_no_slip()
  expect made.sets_aside(rain) and made.sets_aside(withdrawal)
  expect made.summary.ends_with("No poem was taken from 2 messages: see set-aside.txt.")
}

test "a dropped poem's revision is printed, and so is a remark on one that's kept" {
  messages = [
    from_ana(4, "Rain", rain),
    from_ana(5, "Re: Rain", withdrawal),
    from_ben(4, "Snow", snow),
    from_ben(5, "Re: Snow", "{snow}\nand stops"),
  ]
  made = answered(messages, "message 1 ana@x\ndrop\nmessage 2 ana@x\nkeep\nmessage 3 ben@x\ndrop")
  expect made.poems() == [("Untitled", withdrawal), ("Untitled", "{snow}\nand stops")]
  expect made.has_no_slip()
}

test "a kept poem replaces its draft, and is printed beside its revision, which gets a slip" {
  messages = [
    from_ana(3, "Rain", rain),
    from_ana(4, "Rain", "{rain} in"),
    from_ana(5, "Re: Rain", "{rain} go"),
  ]
  made = answered(messages, "message 2 ana@x\nkeep")
  expect made.poems() == [("Rain", "{rain} in"), ("Rain", "{rain} go")] and made.sets_aside(rain)
  expect made.summary.ends_with("1 proof slip.")
  expect made.slip_text().contains("from message 3 The poet sent another poem")
}

test "a kept reply isn't a remark, and doesn't displace a poem that it wouldn't have" {
  reply = each(snow, "the rain comes knocking like it lives here")
  made =
    answered([from_ana(4, "Rain", rain), from_ana(5, "Re: Rain", reply)], "message 2 ana@x\nkeep")
  expect made.poems() == [("Rain", rain), ("Untitled", reply)] and made.has_no_slip()
}

test "a kept draft, an accepted slip and a dropped revision leave nothing in doubt" {
  messages = [
    from_ana(4, "Room 12 book", snow),
    from_ana(5, "Room 12 book", rain),
    from_ben(4, "Rain", whole_rain),
    from_ben(5, "Re: Rain", "{rain} in"),
  ]
  text = "message 1 ana@x\nkeep\nmessage 2 ana@x\nok\nmessage 4 ben@x\ndrop"
  expect answered(messages, text, height: 10).summary
    == "Printed 3 poems on 5 pages, with 0 proof slips. No poem was taken from 1 message: see set-aside.txt."
}

table Fate   | answer: Str {
  unanswered | ""
  dropped    | "drop"
  kept       | "keep"
  accepted   | "ok"
}

table Body | text: Str {
  short    | rain
  whole    | whole_rain
  other    | snow
  remark   | chat
  note     | "Did you get it?"
}

data Email { body: Body, is_reply: Bool, fate: Fate }
type Emails = List<Email> where it.size <= 7

test "in any correspondence, what's kept is printed, and what's dropped only tells remarks from poems" (
  emails: Emails,
) {
  var messages = List<Message>(), emptied = List<Message>(), text = "", other_text = ""
  for at, email in emails {
    subject = if email.is_reply { "Re: Rain" } else { "Rain" }
    messages.push(from_ana(at, subject, "{email.body.text} #{at}"))
    emptied.push(if email.fate is :dropped { from_ana(at, subject, "") } else { messages[at] })
    text.add("message {at + 1} ana@x\n{email.fate.answer}\n")
    if email.fate is not :dropped {
      other_text.add("message {at + 1} ana@x\n{email.fate.answer}\n")
    }
  }

  made = answered(messages, text)
  without = answered(emptied, other_text)
  if made.gave_poems() == without.gave_poems() { expect made.handouts() == without.handouts() }

  expect made.booklet == answered(messages, text.replace("ok\n", "")).booklet
  for at, email in emails {
    is_printed = made.booklet.contains("#{at}\n")
    expect is_printed != made.sets_aside("{email.body.text} #{at}")
    expect is_printed == made.messages.split_text("\n\n").list()[at].contains("on page")
    if email.fate is :kept { expect is_printed }
    if email.fate is :accepted
        and made.slip_text().cut_text("from message {at + 1} ").1 is some(slip) {
      expect slip.starts_with("Message ")
    }
  }
}

// Says of each message whether a poem was taken from it, even one that was then replaced.
fn Printout.gave_poems(self) -> List<Bool> {
  @messages.split_text("\n\n").map(entry => not entry.trim().ends_with(": no poem"))
}

table Subject | text: Str {
  titled      | "Rain"
  labeled     | "Poem: Rain"
  vague       | "my poem"
  other       | "Snow"
}

type Day = Int where 1 <= it <= 4
type Pick = Int where 0 <= it <= 40
data Letter { email: Email, subject: Subject, day: Day }
type Letters = List<Letter> where 2 <= it.size <= 6

test "dropping a message never changes which of the others are poems" (
  letters: Letters,
  damaged: Pick,
) {
  var messages = List<Message>(), text = ""
  for at, letter in letters {
    subject = "{if letter.email.is_reply { "Re: " } else { "" }}{letter.subject.text}"
    messages.push(from_ana(letter.day, subject, letter.email.body.text))
    if at + 1 == damaged {
      messages[at].damage = "cut off"
    } else {
      text.add("message {at + 1} ana@x\n{letter.email.fate.answer}\n")
    }
  }

  for given in ["", text] {
    before = answered(messages, given).gave_poems()
    for at, letter in letters {
      if given != "" and letter.email.fate is :kept { continue }
      var expected = copy before
      expected[at] = false
      expect answered(messages, "{given}message {at + 1} ana@x\ndrop").gave_poems() == expected
    }
  }
}
