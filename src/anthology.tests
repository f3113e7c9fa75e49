import ./mail { Plain }

const paper = Paper { width: 64, height: 48 }

fn Anthology.file(self, name: Str) -> Text {
  @documents.first_where(document => document.name == name)?.text else panic("no such file")
}

fn from_ana(day: Int, subject: Str, text: Str) -> Message {
  sent = Moment.epoch() + 24h * day
  Message { name: "Ana Ruiz", address: "ana@school.example", subject, sent, plain: Plain { text } }
}

test "greetings, old drafts and messages with no poem are listed as set aside" {
  messages = [
    from_ana(1, "Rain", "Hi Ms. Lee,\n\non the tin roof\n\n  all day"),
    from_ana(2, "Rain", "on the tin roof\n\n  all night"),
    from_ana(3, "Re: Rain", "Did you get it?"),
  ]
  made = compile(messages, "Poems", paper)
  expect made.summary
    == "Printed 1 poem on 2 pages, with 0 proof slips. No poem was taken from 1 message: see set-aside.txt."
  expect made.file("set-aside.txt").lines() == [
    "Message 1, from Ana Ruiz <ana@school.example>: Rain",
    "  Greeting:",
    "    | Hi Ms. Lee,",
    "  “Rain”, which message 2 replaced:",
    "    | on the tin roof",
    "    |",
    "    |   all day",
    "",
    "Message 3, from Ana Ruiz <ana@school.example>: Re: Rain",
    "  No poem was taken from this message.",
    "  Text:",
    "    | Did you get it?",
  ]
}

expect compile([], "Poems", paper).file("set-aside.txt") == "Nothing was set aside.\n"
