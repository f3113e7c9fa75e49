// What each answer does to the files.
import ./checking
import ./mail { Message, Plain }
import ./mail_programs { Program, Typed }
import ./printing { answered, poem_answered }
import ./samples {
  below_wrap, chat, disclaimer, from, from_ana, from_ben, full_row, rain, snow, whole_rain, wrapped,
}
import ./submissions
import ./words

test "first and last take in a greeting, and cut chat" {
  letter = "Dear Mr. President,\n\n{snow}"
  chatty = "Hi Ms. Lee,\n\nI was sick on Tuesday so I did this at home."
  messages = [
    from_ana(4, "Letter", letter),
    from_ben(4, "Rain", "{chatty}\n\n{rain}\n\nThanks for your help!\n\nBen"),
    from("Zoe Park", 4, "Snow", "{snow}\n\nI could not think of an ending."),
  ]
  made = answered(
    messages,
    "message 1 ana@x\nfirst Dear Mr. President,\nmessage 2 ben@x\nlast let it\nfirst the rain\nmessage 3 zoe@x\nlast barks at it",
  )
  expect made.poems() == [("Letter", letter), ("Rain", rain), ("Snow", snow)] and made.has_no_slip()
  expect made.sets_aside(chatty) and made.sets_aside("Thanks for your help!\n\nBen")
  expect made.sets_aside("I could not think of an ending.")
}

test "a poem may begin and end mid-line, and the other lines keep their indents" {
  indent = each("", "   ")
  text = "Here goes: {rain} The End".lines().map(row => indent + row).join("\n")
  made = poem_answered(text, "first the rain\nlast let it")
  expect made.poems() == [("Rain", rain)] and made.has_no_slip()
  expect made.sets_aside("{indent}Here goes:") and made.sets_aside(" The End")
}

test "each line of a heading stays if it's above the first words" {
  text = "Hi Ms. Lee,\n\nTin Roof\nby Ana Ruiz\n\nI was sick.\n\n{rain}"
  below = "by Ana Ruiz\n\nI was sick.\n\n{rain}"
  (first, title, poem, cut) = each(
    ("the rain", "Tin Roof", rain[..], "I was sick."),
    ("by Ana", "Tin Roof", below[..], "Hi Ms. Lee,"),
    ("Roof", "Rain", text[text.size - below.size - 5..], "Hi Ms. Lee,\n\nTin"),
  )
  made = poem_answered(text, "first {first}")
  expect made.poems() == [(copy title, copy poem)] and made.sets_aside(cut) and made.has_no_slip()
}

test "first and last each settle the questions about their own end" {
  text = "Hello again\nrain\n{rain}\n\nWarmly,\nAna"
  expect poem_answered(text, "first rain the")
    .slip_text()
    .contains("message 1 It isn't clear where the poem ends")
  expect poem_answered(text, "last let it").slip_text().contains("Check the first lines.")
  expect poem_answered(text, "last let it").slip_text().contains("same as the title")
  expect poem_answered(text, "first the rain\nlast let it").has_no_slip()

  guessed = "Tin Roof\n\n{rain}"
  expect poem_answered(guessed, "first Tin").has_no_slip()
  expect poem_answered(guessed, "first the rain").slip_text().contains("taken as the title")
}

test "a plain letter causes no slip, and last settles a note below a poem" {
  letter = "Hi Ms. Lee,\n\nHere is my poem.\n\n{rain}\n\nThanks,\nAna\n\nSent from my iPhone"
  messages = [from_ana(4, "Rain", letter), from_ben(4, "Snow", "{snow}\n\nHope you like it!")]
  made = answered(messages, "message 2 ben@x\nlast barks at it")
  expect made.poems() == [("Rain", rain), ("Snow", snow)] and made.has_no_slip()
}

test "the poet's name is queried if it's the last line as the answers leave them" {
  expect poem_answered("{rain}\nAna", "join it | Ana").has_no_slip()
  expect poem_answered("{rain} Ana", "break it | Ana").slip_text().contains("Check the last lines.")
  expect poem_answered("{rain}\nAna\n\n{each("Thanks,\nAna", "Sent from my iPhone")}", "")
    .has_no_slip()
}

test "words that reach past the other end move it, and the slip asks about that" {
  text = "Hi Ms. Lee,\n\nRain\n\n{rain}\n\nThanks,\nAna"
  (given, poem, question) = each(
    ("first it Thanks,", "it\n\nThanks,\nAna", "Check the last lines."),
    ("last Rain the rain", "Rain\n\nthe rain", "Check the first lines."),
    ("last Lee,", "Hi Ms. Lee,", "Check the first lines."),
  )
  made = poem_answered(text, given)
  expect made.poems()[0].1.words().list() == poem.words().list()
    and made.slip_text().contains(question)
}

test "a wide row that last cuts doesn't hide a wrap" {
  made = poem_answered("{wrapped}\n\n{disclaimer}", "last until morning")
  expect made.poems() == [("Rain", "{full_row} {below_wrap}")] and made.sets_aside(disclaimer)
  expect made.slip_text().contains("so it was joined")
}

test "a break, a join and a gap are printed, and settle the doubts at their places" {
  messages = [
    from_ana(4, "Rain", wrapped),
    from_ben(4, "Snow", "{snow}\nand then the bus\ncomes"),
    from("Zoe Park", 4, "Rain", rain),
  ]
  made = answered(
    messages,
    "message 1 ana@x\nbreak and down | here\nmessage 2 Ben@X\njoin the bus | comes\nmessage 3 zoe@x\ngap here | and i",
  )
  expect made.has_no_slip()
    and made.poems() == [
      ("Rain", wrapped),
      ("Snow", "{snow}\nand then the bus comes"),
      ("Rain", rain.replace("here\n", "here\n\n")),
    ]
}

test "an answer about one place leaves the doubt at another" {
  made = poem_answered("{wrapped}\n{full_row}\nAnd back", "join down | here")
  expect made.slip_text().contains("message 1 Line 6:") and not made.slip_text().contains("Line 1:")
}

test "a gap after every line stays in question until each one that was closed is answered" {
  text = "snow\n\nfalls\n\nhere\n\n\n\ntoday"
  made = poem_answered(text, "gap falls | here")
  expect made.poems()[0].1 == "snow\nfalls\n\nhere\n\ntoday" and not made.has_no_slip()
  expect poem_answered(text, "gap falls | here\nbreak snow | falls").has_no_slip()
}

test "a poem may have a bar as a word" {
  made = poem_answered("rain | snow | hail\nall day", "break | | snow\nbreak snow | |")
  expect made.poems()[0].1 == "rain |\nsnow\n| hail\nall day"
}

test "a footer is set aside, and doesn't make revisions of other poems or hide a wrap" {
  messages = [
    from_ana(4, "Rain", whole_rain),
    from_ana(5, "Re: Rain", chat),
    from_ana(6, "Snow", snow),
    from_ben(4, "Window", wrapped),
  ]
  footed = messages.map(message => {
    Message { ..message, plain: Plain { text: "{message.plain?.text else ""}\n\n{disclaimer}" } }
  })

  made = answered(footed, "footer This email is from a Springfield")
  expect made.handouts() == answered(messages, "").handouts()
  expect made.set_aside.count("  Footer:\n    | {disclaimer}\n") == 4
  expect made.summary
    == "Printed 3 poems on 4 pages, with 2 proof slips. No poem was taken from 1 message: see set-aside.txt."
}

type Count = Int where 1 <= it <= 4
type Pick = Int where 0 <= it <= 40
data Verse { follows_gap: Bool, is_indented: Bool, word_count: Count }
type Verses = List<Verse> where 1 <= it.size <= 6

table Mark | keyword: Str {
  join     | "join"
  split    | "break"
  gap      | "gap"
}

type Marks = List<(Mark, Pick)> where it.size <= 4

// A letter in which no word comes twice.
fn typed_letter(verses: [Verse]) -> List<Typed> {
  var rows = "Hi Ms. Lee,\n\nTin Roof\nby Ana Ruiz\n".lines().map(text => Typed { text })
  for at, verse in verses {
    if verse.follows_gap { rows.push(Typed {}) }
    text = List.filled_by(verse.word_count, nth => "v{at}w{nth}").join(" ")
    rows.push(Typed { indent: if verse.is_indented { 4 } else { 0 }, text })
  }

  rows + [Typed {}, Typed { text: "Sent from my iPhone" }]
}

// Each word of the text, with the spacing before it.
fn spaced_words(text: Str) -> List<(Text, Text)> {
  var found = List<(Text, Text)>(), rest = text
  for word in text.words() {
    (before, some(after)) = rest.cut_text(word) else panic("the word came from the text")
    found.push((before, word))
    rest = after
  }

  found
}

test "any answers about a poem's lines are applied exactly and lose no word, or are refused" (
  verses: Verses,
  program: Program,
  picks: (Pick, Pick),
  marks: Marks,
) {
  rows = typed_letter(verses)
  body = mail_programs.send(program, rows)
  messages = [Message { ..from_ana(4, "Rain", ""), plain: body.plain, formatted: body.formatted }]
  all: List<Text> = rows.flat_map(row => row.text.words().map(word => copy word))
  first = min(picks.0 % all.size, picks.1 % all.size)
  last = max(picks.0 % all.size, picks.1 % all.size)
  edges = "message 1 ana@x\nlast {all[last]}\nfirst {all[first]}\n"

  // A few places are outside the poem.
  places = marks.map(((_, pick)) => max(first + pick % (last - first + 1), 1))
  var text = copy edges, bad_lines = List<Int>()
  for nth, at in places {
    text.add("{marks[nth].0.keyword} {all[at - 1]} | {all[at]}\n")
    is_contradicted = any other, place in places { place == at and marks[other].0 != marks[nth].0 }
    if at <= first or at > last or is_contradicted { bad_lines.push(nth + 4) }
  }

  made = answered(messages, text) catch checking.Refusal(refusal) {
    expect refusal.faults.map(fault => fault.line) == bad_lines
    return
  }

  expect bad_lines == []
  var expected = spaced_words(answered(messages, edges).poems()[0].1)
  expect expected.map(word => word.1) == all[first..=last]
  for nth, at in places {
    was = spaced_words(answered(messages, edges).poems()[0].1)[at - first].0
    indent = was.cut_last('\n').1 else ""
    expected[at - first].0 = match marks[nth].0 {
      :join => " "
      :split => "\n{indent}"
      :gap => "\n\n{indent}"
    }
  }

  expect spaced_words(made.poems()[0].1) == expected

  // The title is the fourth and fifth words, and the byline is the next three.
  heading = if first >= 8 { all[3..8] } else if first >= 5 { all[3..5] } else { all[..0] }
  listed = made.set_aside.lines().filter_map(row => row.strip_prefix("    |")).join(" ")
  expect words.one_line(listed)
    == (all[..first] + all[last + 1..]).filter(word => not heading.has(word)).join(" ")
  expect made.poems()[0].0 == if first >= 5 { "Tin Roof" } else { "Rain" }
}

// Lines that may be around a poem. Only a routine one may be cut without asking.
table Around      | text: Str                               | is_routine: Bool | is_name: Bool = false {
  salutation      | "Hi Ms. Lee,"                           | true
  closing         | "Thanks,"                               | true
  signed_closing  | "Love, Ana"                             | true
  name            | "Ana Ruiz"                              | true             | true
  dashed_name     | "—ana r."                               | true             | true
  byline          | "by Ruiz"                               | true             | true
  class           | "Period 3"                              | true
  footer          | "Sent from my iPhone"                   | true
  about_poem      | "Here is my poem."                      | true
  long_greeting   | "Hello Ms. Lee, the sky is falling."    | false
  like_a_note     | "A cold draft creeps below the door."   | false
  like_a_courtesy | "Let me know if the swallows come back" | false
  sentence        | "The birds go quiet."                   | false
  other_name      | "The Moon"                              | false
  postscript      | "P.S. the plums are gone"               | false
  rule            | "--"                                    | false
  title           | "Snow!"                                 | false
}

// Each has a flag for whether a gap divides it from the next line toward the poem.
type Arounds = List<(Around, Bool)> where it.size <= 4

fn has_unusual_line(text: Str) -> Bool {
  text.lines()
    .any(row => row != "" and not Around.all.any(each => each.is_routine and each.text == row))
}

test "an end that loses an unusual line or keeps the poet's name has a slip until it's answered" (
  above: Arounds,
  below: Arounds,
  program: Program,
) {
  top = above.map(((line, is_apart)) => line.text + if is_apart { "\n\n" } else { "\n" }).join("")
  end = below
    .map(((line, is_apart)) => if is_apart { "\n\n{line.text}" } else { "\n{line.text}" })
    .join("")
  body = mail_programs.send(program, "{top}{snow}{end}".lines().map(text => Typed { text }))
  messages = [Message { ..from_ana(4, "Snow", ""), plain: body.plain, formatted: body.formatted }]

  found = submissions.from_message(1, messages[0])
  greeting = found.asides.first_where(each => each.label == "Greeting")?.text else ""
  sign_off = found.asides.first_where(each => each.label == "Sign-off")?.text else ""
  last_line = found.lines[found.lines.size - 1].text()
  ends_with_name =
    sign_off == "" and Around.all.any(each => each.is_name and each.text == last_line)

  for given in ["", "first snow on", "last barks at it", "ok"] {
    asked = answered(messages, "message 1 ana@x\n{given}").slip_text()
    if has_unusual_line(greeting) {
      expect asked.contains("Check the first lines.") == (given is "" | "last barks at it")
    }

    if has_unusual_line(sign_off) or ends_with_name {
      expect asked.contains("Check the last lines.") == (given is "" | "first snow on")
    }
  }
}
