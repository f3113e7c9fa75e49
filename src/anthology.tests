import ./mail { Plain, Token }
import ./mail_programs { Program, Typed }
import ./printing { printed, usual_paper }
import ./samples { chat, disclaimer, from_ana, full_row, html, rain, snow }

test "greetings, old drafts and messages with no poem are listed as set aside" {
  messages = [
    from_ana(1, "Rain", "Hi Ms. Lee,\n\non the\ntin roof\n\n  all day"),
    from_ana(2, "Rain", "on the\ntin roof\n\n  all night"),
    from_ana(3, "Re: Rain", "Did you get it?"),
  ]
  made = printed(messages)
  expect made.summary
    == "Printed 1 poem on 2 pages, with 0 proof slips. No poem was taken from 1 message: see set-aside.txt."
  expect made.set_aside.lines() == [
    "Message 1, from Ana Ruiz <ana@x>: Rain",
    "  Greeting:",
    "    | Hi Ms. Lee,",
    "  “Rain”, which message 2 replaced:",
    "    | on the",
    "    | tin roof",
    "    |",
    "    |   all day",
    "",
    "Message 3, from Ana Ruiz <ana@x>: Re: Rain",
    "  No poem was taken from this message.",
    "  Text:",
    "    | Did you get it?",
  ]
}

expect printed([]).set_aside == "Nothing was set aside.\n"

test "the teacher's own messages are skipped" {
  request = Message {
    ..from_ana(1, "Poems", "Send one.\nAny will do."),
    address: "Lee@school.example",
  }

  expect printed([request], teachers: ["lee@School.example"]).summary
    == "Printed 0 poems on 1 page, with 0 proof slips."
}

test "words that only the plain version has are listed as set aside" {
  extra = each("-- \nfor my grandpa", "-- \nlet it rain", "[for my grandpa]", "♥", "<a.example>")
  message = Message {
    ..from_ana(1, "Rain", "{rain}\n\n{extra}"),
    formatted: html(rain.replace("\n", "<br>")),
  }

  made = printed([message])
  expect made.poems() == [("Rain", rain)] and made.sets_aside(extra)
}

test "a signature that differs between the versions is listed both ways" {
  poem = each(rain, "")
  message = Message {
    ..from_ana(1, "Rain", "{poem}\n-- \nfor my grandpa"),
    formatted: html("{poem.replace("\n", "<br>")}<div class='gmail_signature'>Chess club</div>"),
  }

  made = printed([message])
  expect made.sets_aside("for my grandpa") and made.sets_aside("Chess club")
}

test "only students' damaged messages are counted" {
  cut_off = Message { ..from_ana(1, "Rain", rain), damage: "cut off" }
  messages = [cut_off, Message { ..cut_off, address: "lee@x" }, from_ana(2, "Snow", snow)]
  expect printed(messages, teachers: ["lee@x"]).damaged_count == 1
}

table Phrase | text: Str {
  short      | "Teh rain,"
  shouted    | "AND—why?!"
  accented   | "“naïve” café"
  long       | "the river goes on and on, under the bridge"
  longer     | "i thought of Everything i'd left out there in the weather"
}

type Indent = Int where 0 <= it <= 9
data Verse { follows_gap: Bool, indent: Indent, first: Phrase, second: Phrase?, third: Phrase? }

fn typed_poem(verses: [Verse]) -> List<Typed> {
  var rows: List<Typed> = [Typed { text: "it begins" }, Typed { text: "like this" }]
  for verse in verses {
    if verse.follows_gap { rows.push(Typed {}) }
    text = [some(verse.first), verse.second, verse.third].filter_map(each => each?.text).join(" ")
    rows.push(Typed { indent: verse.indent, text })
  }

  rows
}

fn in_a_letter(program: Program, poem: [Typed]) -> Message {
  rows =
    [Typed { text: "Hi Ms. Lee," }, Typed {}] + poem + [Typed {}, Typed { text: "Thanks, Ana" }]
  Message { ..mail_programs.send(program, rows), name: "Ana Ruiz", subject: "Weather" }
}

test "a poem comes through any mail program as it was typed, or else has a slip" (
  program: Program,
  verses: List<Verse>,
) {
  poem = typed_poem(verses.first_items(100))
  made = printed([in_a_letter(program, poem)], Paper { width: 200, height: 1000 })
  shown = made.booklet.split('\x0c').list()[1].lines()[4..999].join("\n").trim_end()
  expected = poem
    .map(row => if row.text.is_empty() { "" } else { "  {" ".repeat(row.indent)}{row.text}" })
    .join("\n")
  has_slip = made.slips.contains("Proof slip")

  // Lines that were joined by a guess can be wide enough to be folded.
  expect shown.replace("\n↳", "").words().list() == expected.words().list()
  if program.is_exact {
    expect shown == expected and not has_slip
  } else {
    expect shown == expected or has_slip
  }
}

test "on small pages, no word is altered, and the index has each poem's page" (
  poems: List<List<Verse>>,
) {
  typed = poems.first_items(5).map(verses => typed_poem(verses.first_items(12)))
  messages = List.filled_by(typed.size, at => {
    Message {
      ..in_a_letter(:gmail, typed[at]),
      name: "Ana {typed.size - at}",
      subject: "Weather {at}",
    }
  })

  made = printed(messages, Paper { width: 30, height: 10 })
  pages = made.booklet.split('\x0c').list()
  entries = made.index.lines()
  for at, rows in typed {
    entry =
      entries.first_where(row => row.starts_with("  Weather {at} ")) else panic("not in the index")
    number = entry.words().last()?.to_int() else panic("no page number")
    expect pages[number - 1].starts_with("  Weather {at}\n")

    var shown = ""
    for page in pages[number - 1..] {
      shown.add(page.lines()[..9].join(" ") + " ")
      if not page.lines()[9].contains("(") { break }
    }

    heading = "Weather {at} ───────── by Ana {typed.size - at}"
    expect shown.words().filter(word => word != "↳").join(" ")
      == "{heading} {rows.map(row => row.text).filter(text => not text.is_empty()).join(" ")}"
  }
}

table Shape      | text: Str {
  verse          | "the # falls"
  gap            | ""
  greeting       | "Hi Ms. #,"
  title          | "Title: #"
  byline         | "by Ana #"
  unspelled_name | "by Ana ♥"
  name           | "Ana"
  note           | "Hope you like # too!"
  signature      | "-- "
  quotation      | "> #"
  attribution    | "On Monday, # wrote:"
  forward        | "-----Original Message-----"
  bracket        | "[# falls"
  full           | "the river goes on and on under the bridge and past the old mill to #"
}

type Versions = both | plain_only | formatted_only
data Row { shape: Shape, versions: Versions }
type Rows = List<Row> where it.size <= 12
data Letter { rows: Rows, is_reply: Bool, is_damaged: Bool, is_flowed: Bool }
type Letters = List<Letter> where it.size <= 4

// Each "#" becomes a word that's nowhere else in the mail.
fn Letter.typed(self, number: Int, without: Versions) -> List<Text> {
  List
    .filled_by(@rows.size, at => at)
    .filter(at => @rows[at].versions != without)
    .map(at => @rows[at].shape.text.replace("#", "m{number}r{at}x"))
}

fn Letter.message(self, number: Int) -> Message {
  Message {
    ..from_ana(number, if @is_reply { "Re: Rain" } else { "Rain" }, ""),
    plain: Plain { text: @typed(number, :formatted_only).join("\n"), is_flowed: @is_flowed },
    formatted: @typed(number, :plain_only).flat_map(row => html("<br>") + [Token.text(row)]),
    damage: if @is_damaged { "cut off" } else { none },
  }
}

test "whatever each version holds, its words are in the booklet or are set aside" (
  letters: Letters,
) {
  messages = List.filled_by(letters.size, at => letters[at].message(at))
  made = printed(messages, Paper { width: 30, height: 10 })
  files = made.booklet + made.set_aside
  for number, letter in letters {
    for at, row in letter.rows {
      if row.shape.text.has('#') { expect files.contains("m{number}r{at}x") }
      if row.shape is :unspelled_name { expect files.contains("♥") }
    }
  }
}

type StanzaSize = Int where 2 <= it <= 9
type ShortHeight = Int where 10 <= it <= 14
data Stanza { size: StanzaSize, has_wide_line: Bool }
type Stanzas = List<Stanza> where 1 <= it.size <= 6

// A reader's way of putting a poem together again, from the marks and the footers alone.
fn reassembled(sheets: [Str]) -> Text {
  var text = ""
  for sheet in sheets {
    rows = sheet.lines()
    footer = rows[rows.size - 1]
    text.add(rows[..rows.size - 1].join("\n").trim_end() + "\n")
    if footer.contains("(new stanza follows)") { text.add("\n") }
  }

  text.replace("\n↳     ", " ")
}

test "the pages read back as the poem, and split only a stanza that can't fit" (
  stanzas: Stanzas,
  height: ShortHeight,
) {
  typed = List
    .filled_by(stanzas.size, at => {
      wide = if stanzas[at].has_wide_line { " goes on and on under the bridge" } else { "" }
      "s{at} falls\n".repeat(stanzas[at].size - 1) + "s{at} falls{wide}\n"
    })
    .join("\n")
  made = printed([from_ana(1, "Rain", typed)], Paper { width: 30, height })
  booklet_text = made.booklet
  sheets = booklet_text.split('\x0c').list()[1..]
  expected = "Rain\n────\nby Ana Ruiz\n\n{typed}".lines().map(row => "  {row}".trim_end() + "\n")
  expect reassembled(sheets) == expected.join("")

  for at, stanza in stanzas {
    if stanza.size + Int(stanza.has_wide_line) <= height - 2 {
      holding = sheets.filter(sheet => sheet.contains("s{at} "))
      expect holding.size == 1
      expect not stanza.has_wide_line or holding[0].contains("s{at} falls goes on and on\n↳")
    }
  }
}

const wide_text = "On the Way Home from the Last Day of School before the Long Winter Holidays"

table Above   | text: Str {
  nothing     | ""
  greeting    | "Hi Ms. Lee,\n\n"
  full_note   | "Here is my poem for the winter anthology that you asked us to send in:\n"
  title       | "Title: {wide_text}\n"
  title_apart | "Title: {wide_text}\n\n"
}

// What's added after the mail program has wrapped the message.
table Below   | text: Str {
  nothing     | ""
  signature   | "\n-- \n{wide_text} {wide_text}"
  attribution | "\n{wide_text}, Dana Lee wrote:\n> Send a poem."
}

test "whatever is around a plain poem, its lines come back as typed, or else it has a slip" (
  above: Above,
  below: Below,
  verses: List<Verse>,
) {
  poem = [Typed { text: "listen to me" }, Typed {}] + typed_poem(verses.first_items(8))
  rows = above.text.lines().map(text => Typed { text }) + poem + [Typed {}, Typed { text: "Ana" }]
  text = (mail_programs.send(:hard_wrapped, rows).plain?.text else "") + below.text
  found = submissions.from_message(1, from_ana(1, "Weather", text))
  typed = poem.map(row => row.text).filter(row => row != "")
  expect found.lines.map(line => line.text()) == typed or slips.is_needed(found, usual_paper.width)
}

test "a wide disclaimer below the poet's name doesn't hide a wrap" {
  rest = "here with us\nand i let it in\nand it stays\nall night long"
  message = from_ana(4, "Rain", "{full_row}\n{rest}\n\nAna\n\n{disclaimer}")
  made = printed([message], Paper { width: 100, height: 10 })
  expect made.poems() == [("Rain", "{full_row} {rest}")] and made.sets_aside(disclaimer)
  expect made.summary == "Printed 1 poem on 2 pages, with 1 proof slip."
  expect made.slip_text().contains("so it was joined. the mill and down ‖ here with us")
}

// Wide rows that come below the poet's name, after the mail program has wrapped the message.
table Trailer     | text: Str {
  apart           | "\n{disclaimer}"
  touching        | disclaimer
  six_rows        | "\n{disclaimer}".repeat(6)
  lower_case      | "\n{full_row}\n{disclaimer.lower_ascii()}\nroom 12"
  with_footer     | "\nSent from my iPhone\n\n{disclaimer}"
  below_quotation | "\nOn Mon, Jan 4, 2027 at 9:00 AM Dana Lee <dana.lee@school.example>\nwrote:\n> Hi\n\n{disclaimer}"
  below_copy      | "\nFrom: lee@school.example\nSent: Monday\n\nSend a poem.\n\n{disclaimer}"
}

test "wide rows below the poet's name change none of a poem's breaks or doubts" (
  program: Program,
  verses: List<Verse>,
  trailer: Trailer,
) {
  poem = [Typed { text: "listen" }] + typed_poem(verses.first_items(8))
  signed = Message {
    ..mail_programs.send(program, poem + [Typed {}, Typed { text: "Ana" }]),
    name: "Ana Ruiz",
  }

  var trailed = copy signed
  if edit trailed.plain is some(plain) { plain.text.add(trailer.text) }
  if not signed.formatted.is_empty() {
    trailed.formatted += trailer.text.replace("\nwrote", " wrote")
      .lines()
      .flat_map(row => [Token.text(row)] + html("<br>"))
  }

  expect submissions.from_message(1, trailed).lines == submissions.from_message(1, signed).lines
}

fn stairs(last_indent: Size) -> Text {
  "down\n{" ".repeat(20)}and down\n{" ".repeat(40)}and down\n{" ".repeat(last_indent)}to the cellar door"
}

test "a line that the page moves to the left is named on a slip" {
  made = printed([from_ana(4, "Stairs", stairs(50))])
  expect made.poems() == [("Stairs", stairs(31))]
  expect made.summary == "Printed 1 poem on 2 pages, with 1 proof slip."
  expect made.slip_text().contains(
    "Line 4: This doesn't fit the page, so its indent was made smaller. ‖ to the cellar door"
  )
}

type Columns = Int where 1 <= it <= 40
type NarrowWidth = Int where 30 <= it <= 45
data Step { indent: Columns, length: Columns }
type Steps = List<Step> where it.size <= 6

test "a slip names exactly the lines that are printed with less than their indent" (
  steps: Steps,
  width: NarrowWidth,
) {
  typed = steps.map(step => "\n{" ".repeat(step.indent)}{"é".repeat(step.length)}").join("")
  made = printed([from_ana(1, "Stairs", "down\nwe go\n{typed}")], Paper { width, height: 100 })

  first_rows = made.poems()[0].1.lines().filter(row => row != "" and not row.starts_with("↳"))
  var moved_count = 0
  for at, step in steps {
    is_moved = not first_rows[at + 2].starts_with(" ".repeat(step.indent))
    expect made.slip_text().contains("Line {at + 3}:") == is_moved
    moved_count += Int(is_moved)
  }

  expect made.summary.ends_with("with 1 proof slip.") == (moved_count > 0)
}

test "messages.txt says what became of each student's message, in the mailbox's order" {
  messages = [
    Message { ..from_ana(1, "Poems", "Send one.\nAny will do."), address: "lee@x" },
    from_ana(2, "Rain", rain),
    from_ana(4, "Re: Rain", chat),
    Message { ..from_ana(3, "Rain\nagain", "{rain} in"), address: "Ana@X" },
    Message { plain: Plain { text: snow } },
  ]
  expect printed(messages, teachers: ["lee@x"]).messages.lines() == [
    "message 2 ana@x",
    "# “Rain”: replaced by message 4",
    "",
    "message 3 ana@x",
    "# “Re: Rain”: no poem",
    "",
    "message 4 ana@x",
    "# “Rain again”: on page 2",
    "",
    "message 5 -",
    "# No subject: on page 3",
  ]
}
