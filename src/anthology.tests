import ./mail { Plain }
import ./mail_programs { Program, Typed }

const paper = Paper { width: 64, height: 48 }

fn Anthology.file(self, name: Str) -> Text {
  @documents.first_where(document => document.name == name)?.text else panic("no such file")
}

fn from_ana(day: Int, subject: Str, text: Str) -> Message {
  sent = Moment.epoch() + 24h * day
  Message { name: "Ana Ruiz", address: "ana@school.example", subject, sent, plain: Plain { text } }
}

test "greetings, old drafts and messages with no poem are listed as set aside" {
  messages = [
    from_ana(1, "Rain", "Hi Ms. Lee,\n\non the\ntin roof\n\n  all day"),
    from_ana(2, "Rain", "on the\ntin roof\n\n  all night"),
    from_ana(3, "Re: Rain", "Did you get it?"),
  ]
  made = compile(messages, [], "Poems", paper)
  expect made.summary
    == "Printed 1 poem on 2 pages, with 0 proof slips. No poem was taken from 1 message: see set-aside.txt."
  expect made.file("set-aside.txt").lines() == [
    "Message 1, from Ana Ruiz <ana@school.example>: Rain",
    "  Greeting:",
    "    | Hi Ms. Lee,",
    "  “Rain”, which message 2 replaced:",
    "    | on the",
    "    | tin roof",
    "    |",
    "    |   all day",
    "",
    "Message 3, from Ana Ruiz <ana@school.example>: Re: Rain",
    "  No poem was taken from this message.",
    "  Text:",
    "    | Did you get it?",
  ]
}

expect compile([], [], "Poems", paper).file("set-aside.txt") == "Nothing was set aside.\n"

test "the teacher's own messages are skipped" {
  request = Message {
    ..from_ana(1, "Poems", "Send one.\nAny will do."),
    address: "Lee@school.example",
  }

  expect compile([request], ["lee@School.example"], "Poems", paper).summary
    == "Printed 0 poems on 1 page, with 0 proof slips."
}

// Each poem's title and lines, if it has a page to itself.
fn Anthology.poems(self) -> List<(Text, Text)> {
  @file("booklet.txt").split('\x0c').list()[1..].map(page => {
    rows = page.lines().map(row => row.trim_prefix("  "))
    (copy rows[0], rows[4..rows.size - 1].join("\n").trim_end())
  })
}

// The slips' wording, however it's wrapped.
fn Anthology.slips(self) -> Text { words.one_line(@file("slips.txt")) }

fn Anthology.sets_aside(self, text: Str) -> Bool {
  @file("set-aside.txt").contains(text.lines().map(row => "    | {row}".trim_end() + "\n").join(""))
}

const rain = "the rain comes knocking\nlike it lives here\n    and i let it"
const snow = "snow on the bus stop\nnobody speaks at all\none dog barks at it"

const chat =
  "Thanks for the comments on it.\nI think I want to keep it the way it is.\nSee you on Monday."

const one_remark = "Printed 1 poem on 2 pages, with 1 proof slip. No poem was taken from 1 message: see set-aside.txt."

test "a chatty reply is set aside, and the poem that it follows gets a slip" {
  messages = [from_ana(1, "Poem: Rain", rain), from_ana(2, "Re: Poem: Rain", chat)]
  made = compile(messages, [], "Poems", paper)
  expect made.poems() == [("Rain", rain)]
  expect made.summary == one_remark and made.sets_aside(chat)
  expect made.slips().contains("Message 2 was taken as a remark")
  expect made.slips().contains("A new poem or a complete rewrite needs its title at the top")
}

test "a reply follows a poem whose subject gave no title" {
  answer = "yes thats right\nthe break after knocking is mine\ni checked it again"
  messages = [from_ana(1, "my poem", "Tin Roof\n\n{rain}"), from_ana(2, "Re: my poem", answer)]
  made = compile(messages, [], "Poems", paper)
  expect made.poems() == [("Tin Roof", rain)]
  expect made.summary == one_remark and made.sets_aside(answer)
}

test "the slip about a remark goes to the poem's latest revision" {
  messages = [
    from_ana(1, "Poem: Rain", rain),
    from_ana(2, "Re: Poem: Rain", chat),
    from_ana(3, "Re: Poem: Rain", "{rain} in"),
  ]
  made = compile(messages, [], "Poems", paper)
  expect made.poems() == [("Rain", "{rain} in")]
  expect made.summary == one_remark and made.sets_aside(chat)
  expect made.slips().contains("from message 3 Message 2 was taken as a remark")
}

test "a rewrite with its title, and a reply to the call for poems, are poems" {
  song = "my sister hums a song\nwhile drying every plate\nand the kitchen listens"
  messages = [
    from_ana(1, "Poem: Rain", rain),
    from_ana(2, "Re: Poem: Rain", "Rain\n\n{snow}"),
    Message {
      ..from_ana(2, "Re: Winter anthology", song),
      name: "Ben Okafor",
      address: "ben@school.example",
    },
  ]
  made = compile(messages, [], "Poems", paper)
  expect made.poems() == [("Rain", snow), ("Untitled", song)]
  expect made.summary == "Printed 2 poems on 3 pages, with 1 proof slip."
}

table Phrase | text: Str {
  short      | "Teh rain,"
  shouted    | "AND—why?!"
  accented   | "“naïve” café"
  long       | "the river goes on and on, under the bridge"
  longer     | "i thought of Everything i'd left out there in the weather"
}

type Indent = Int where 0 <= it <= 9
data Verse { follows_gap: Bool, indent: Indent, first: Phrase, second: Phrase?, third: Phrase? }

fn typed_poem(verses: [Verse]) -> List<Typed> {
  var rows: List<Typed> = [Typed { text: "it begins" }, Typed { text: "like this" }]
  for verse in verses {
    if verse.follows_gap { rows.push(Typed {}) }
    text = [some(verse.first), verse.second, verse.third].filter_map(each => each?.text).join(" ")
    rows.push(Typed { indent: verse.indent, text })
  }

  rows
}

fn in_a_letter(program: Program, poem: [Typed]) -> Message {
  rows =
    [Typed { text: "Hi Ms. Lee," }, Typed {}] + poem + [Typed {}, Typed { text: "Thanks, Ana" }]
  Message { ..mail_programs.send(program, rows), name: "Ana Ruiz", subject: "Weather" }
}

test "a poem comes through any mail program as it was typed, or else has a slip" (
  program: Program,
  verses: List<Verse>,
) {
  poem = typed_poem(verses.first_items(100))
  made = compile([in_a_letter(program, poem)], [], "Poems", Paper { width: 200, height: 1000 })
  printed = made.file("booklet.txt").split('\x0c').list()[1].lines()[4..999].join("\n").trim_end()
  expected = poem
    .map(row => if row.text.is_empty() { "" } else { "  {" ".repeat(row.indent)}{row.text}" })
    .join("\n")
  has_slip = made.file("slips.txt").contains("Proof slip")

  // Lines that were joined by a guess can be wide enough to be folded.
  expect printed.replace("\n↳", "").words().list() == expected.words().list()
  if program.is_exact {
    expect printed == expected and not has_slip
  } else {
    expect printed == expected or has_slip
  }
}

test "on small pages, no word is altered, and the index has each poem's page" (
  poems: List<List<Verse>>,
) {
  typed = poems.first_items(5).map(verses => typed_poem(verses.first_items(12)))
  messages = List.filled_by(typed.size, at => {
    Message {
      ..in_a_letter(:gmail, typed[at]),
      name: "Ana {typed.size - at}",
      subject: "Weather {at}",
    }
  })

  made = compile(messages, [], "Poems", Paper { width: 30, height: 10 })
  pages = made.file("booklet.txt").split('\x0c').list()
  entries = made.file("index.txt").lines()
  for at, rows in typed {
    entry =
      entries.first_where(row => row.starts_with("  Weather {at} ")) else panic("not in the index")
    number = entry.words().last()?.to_int() else panic("no page number")
    expect pages[number - 1].starts_with("  Weather {at}\n")

    var printed = ""
    for page in pages[number - 1..] {
      printed.add(page.lines()[..9].join(" ") + " ")
      if not page.lines()[9].contains("(") { break }
    }

    heading = "Weather {at} ───────── by Ana {typed.size - at}"
    expect printed.words().filter(word => word != "↳").join(" ")
      == "{heading} {rows.map(row => row.text).filter(text => not text.is_empty()).join(" ")}"
  }
}
