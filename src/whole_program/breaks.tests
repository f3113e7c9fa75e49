// A poem's line breaks and gaps, as they're recovered and as `join`, `break` and `gap` answer them.
import /src/booklet { Paper }
import /src/checking
import /src/mail { Message, Token }
import /src/mail_programs { Program, Typed }
import /src/printing { answered, poem_answered, printed, usual_paper }
import /src/samples {
  below_wrap, disclaimer, from, from_ana, from_ben, full_row, html, rain, snow, wrapped,
}
import /src/slips
import /src/submissions
import /src/words
import ./typed_poems { Verse, in_a_letter, typed_poem }

test "a poem comes through any mail program as it was typed, or else has a slip" (
  program: Program,
  verses: List<Verse>,
) {
  poem = typed_poem(verses.first_items(100))
  made = printed([in_a_letter(program, poem)], Paper { width: 200, height: 1000 })
  shown = made.booklet.split('\x0c').list()[1].lines()[4..999].join("\n").trim_end()
  expected = poem
    .map(row => if row.text.is_empty() { "" } else { "  {" ".repeat(row.indent)}{row.text}" })
    .join("\n")
  has_slip = made.slips.contains("Proof slip")

  // Lines that were joined by a guess can be wide enough to be folded.
  expect shown.replace("\n↳", "").words().list() == expected.words().list()
  if program.is_exact {
    expect shown == expected and not has_slip
  } else {
    expect shown == expected or has_slip
  }
}

const wide_text = "On the Way Home from the Last Day of School before the Long Winter Holidays"

table Above   | text: Str {
  nothing     | ""
  greeting    | "Hi Ms. Lee,\n\n"
  full_note   | "Here is my poem for the winter anthology that you asked us to send in:\n"
  title       | "Title: {wide_text}\n"
  title_apart | "Title: {wide_text}\n\n"
}

// What's added after the mail program has wrapped the message.
table Below   | text: Str {
  nothing     | ""
  signature   | "\n-- \n{wide_text} {wide_text}"
  attribution | "\n{wide_text}, Dana Lee wrote:\n> Send a poem."
}

test "whatever is around a plain poem, its lines come back as typed, or else it has a slip" (
  above: Above,
  below: Below,
  verses: List<Verse>,
) {
  poem = [Typed { text: "listen to me" }, Typed {}] + typed_poem(verses.first_items(8))
  rows = above.text.lines().map(text => Typed { text }) + poem + [Typed {}, Typed { text: "Ana" }]
  text = (mail_programs.send(:hard_wrapped, rows).plain?.text else "") + below.text
  found = submissions.from_message(1, from_ana(1, "Weather", text))
  typed = poem.map(row => row.text).filter(row => row != "")
  expect found.lines.map(line => line.text()) == typed or slips.is_needed(found, usual_paper.width)
}

test "a wide disclaimer below the poet's name doesn't hide a wrap" {
  rest = "here with us\nand i let it in\nand it stays\nall night long"
  message = from_ana(4, "Rain", "{full_row}\n{rest}\n\nAna\n\n{disclaimer}")
  made = printed([message], Paper { width: 100, height: 10 })
  expect made.poems() == [("Rain", "{full_row} {rest}")] and made.sets_aside(disclaimer)
  expect made.summary == "Printed 1 poem on 2 pages, with 1 proof slip."
  expect made.slip_text().contains("so it was joined. the mill and down ‖ here with us")
}

// Wide rows that come below the poet's name, after the mail program has wrapped the message.
table Trailer     | text: Str {
  apart           | "\n{disclaimer}"
  touching        | disclaimer
  six_rows        | "\n{disclaimer}".repeat(6)
  lower_case      | "\n{full_row}\n{disclaimer.lower_ascii()}\nroom 12"
  with_footer     | "\nSent from my iPhone\n\n{disclaimer}"
  below_quotation | "\nOn Mon, Jan 4, 2027 at 9:00 AM Dana Lee <dana.lee@school.example>\nwrote:\n> Hi\n\n{disclaimer}"
  below_copy      | "\nFrom: lee@school.example\nSent: Monday\n\nSend a poem.\n\n{disclaimer}"
}

test "wide rows below the poet's name change none of a poem's breaks or doubts" (
  program: Program,
  verses: List<Verse>,
  trailer: Trailer,
) {
  poem = [Typed { text: "listen" }] + typed_poem(verses.first_items(8))
  signed = Message {
    ..mail_programs.send(program, poem + [Typed {}, Typed { text: "Ana" }]),
    name: "Ana Ruiz",
  }

  var trailed = copy signed
  if edit trailed.plain is some(plain) { plain.text.add(trailer.text) }
  if not signed.formatted.is_empty() {
    trailed.formatted += trailer.text.replace("\nwrote", " wrote")
      .lines()
      .flat_map(row => [Token.text(row)] + html("<br>"))
  }

  expect submissions.from_message(1, trailed).lines == submissions.from_message(1, signed).lines
}

test "a wide row that last cuts doesn't hide a wrap" {
  made = poem_answered("{wrapped}\n\n{disclaimer}", "last until morning")
  expect made.poems() == [("Rain", "{full_row} {below_wrap}")] and made.sets_aside(disclaimer)
  expect made.slip_text().contains("so it was joined")
}

test "a break, a join and a gap are printed, and settle the doubts at their places" {
  messages = [
    from_ana(4, "Rain", wrapped),
    from_ben(4, "Snow", "{snow}\nand then the bus\ncomes"),
    from("Zoe Park", 4, "Rain", rain),
  ]
  made = answered(
    messages,
    "message 1 ana@x\nbreak and down | here\nmessage 2 Ben@X\njoin the bus | comes\nmessage 3 zoe@x\ngap here | and i",
  )
  expect made.has_no_slip()
    and made.poems() == [
      ("Rain", wrapped),
      ("Snow", "{snow}\nand then the bus comes"),
      ("Rain", rain.replace("here\n", "here\n\n")),
    ]
}

test "an answer about one place leaves the doubt at another" {
  made = poem_answered("{wrapped}\n{full_row}\nAnd back", "join down | here")
  expect made.slip_text().contains("message 1 Line 6:") and not made.slip_text().contains("Line 1:")
}

test "a gap after every line stays in question until each one that was closed is answered" {
  text = "snow\n\nfalls\n\nhere\n\n\n\ntoday"
  made = poem_answered(text, "gap falls | here")
  expect made.poems()[0].1 == "snow\nfalls\n\nhere\n\ntoday" and not made.has_no_slip()
  expect poem_answered(text, "gap falls | here\nbreak snow | falls").has_no_slip()
}

test "a poem may have a bar as a word" {
  made = poem_answered("rain | snow | hail\nall day", "break | | snow\nbreak snow | |")
  expect made.poems()[0].1 == "rain |\nsnow\n| hail\nall day"
}

type Count = Int where 1 <= it <= 4
type Pick = Int where 0 <= it <= 40
data Row { follows_gap: Bool, is_indented: Bool, word_count: Count }
type Rows = List<Row> where 1 <= it.size <= 6

table Mark | keyword: Str {
  join     | "join"
  split    | "break"
  gap      | "gap"
}

type Marks = List<(Mark, Pick)> where it.size <= 4

// A letter in which no word comes twice.
fn typed_letter(poem: [Row]) -> List<Typed> {
  var rows = "Hi Ms. Lee,\n\nTin Roof\nby Ana Ruiz\n".lines().map(text => Typed { text })
  for at, row in poem {
    if row.follows_gap { rows.push(Typed {}) }
    text = List.filled_by(row.word_count, nth => "v{at}w{nth}").join(" ")
    rows.push(Typed { indent: if row.is_indented { 4 } else { 0 }, text })
  }

  rows + [Typed {}, Typed { text: "Sent from my iPhone" }]
}

// Each word of the text, with the spacing before it.
fn spaced_words(text: Str) -> List<(Text, Text)> {
  var found = List<(Text, Text)>(), rest = text
  for word in text.words() {
    (before, some(after)) = rest.cut_text(word) else panic("the word came from the text")
    found.push((before, word))
    rest = after
  }

  found
}

test "any answers about a poem's lines are applied exactly and lose no word, or are refused" (
  poem: Rows,
  program: Program,
  picks: (Pick, Pick),
  marks: Marks,
) {
  rows = typed_letter(poem)
  body = mail_programs.send(program, rows)
  messages = [Message { ..from_ana(4, "Rain", ""), plain: body.plain, formatted: body.formatted }]
  all: List<Text> = rows.flat_map(row => row.text.words().map(word => copy word))
  first = min(picks.0 % all.size, picks.1 % all.size)
  last = max(picks.0 % all.size, picks.1 % all.size)
  edges = "message 1 ana@x\nlast {all[last]}\nfirst {all[first]}\n"

  // A few places are outside the poem.
  places = marks.map(((_, pick)) => max(first + pick % (last - first + 1), 1))
  var text = copy edges, bad_lines = List<Int>()
  for nth, at in places {
    text.add("{marks[nth].0.keyword} {all[at - 1]} | {all[at]}\n")
    is_contradicted = any other, place in places { place == at and marks[other].0 != marks[nth].0 }
    if at <= first or at > last or is_contradicted { bad_lines.push(nth + 4) }
  }

  made = answered(messages, text) catch checking.Refusal(refusal) {
    expect refusal.faults.map(fault => fault.line) == bad_lines
    return
  }

  expect bad_lines == []
  var expected = spaced_words(answered(messages, edges).poems()[0].1)
  expect expected.map(word => word.1) == all[first..=last]
  for nth, at in places {
    was = spaced_words(answered(messages, edges).poems()[0].1)[at - first].0
    indent = was.cut_last('\n').1 else ""
    expected[at - first].0 = match marks[nth].0 {
      :join => " "
      :split => "\n{indent}"
      :gap => "\n\n{indent}"
    }
  }

  expect spaced_words(made.poems()[0].1) == expected

  // The title is the fourth and fifth words, and the byline is the next three.
  heading = if first >= 8 { all[3..8] } else if first >= 5 { all[3..5] } else { all[..0] }
  listed = made.set_aside.lines().filter_map(row => row.strip_prefix("    |")).join(" ")
  expect words.one_line(listed)
    == (all[..first] + all[last + 1..]).filter(word => not heading.has(word)).join(" ")
  expect made.poems()[0].0 == if first >= 5 { "Tin Roof" } else { "Rain" }
}
