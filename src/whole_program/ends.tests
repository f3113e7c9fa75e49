// Where a poem begins and ends, as that's guessed and as `first` and `last` answer it.
import /src/booklet { Paper }
import /src/mail { Message }
import /src/mail_programs { Program, Typed }
import /src/printing { answered, poem_answered, printed }
import /src/samples { from, from_ana, from_ben, rain, snow, song }
import /src/submissions

const short_paper = Paper { width: 64, height: 10 }

test "an ordinary sign-off is set aside, and the poem gets a slip" {
  (greeting, closing) = each(
    ("Hi Ms. Lee,\n\n", "Have a good weekend!\nAna"),
    ("", "Warmly,\nAna"),
    ("", "Ana Ruiz\nRoom 12"),
    (
      "",
      "Thanks,\nAna\n\nThis email is from a student account.\nIf you received it in error, delete it.",
    ),
    ("", "Thanks,\nAna\n\nP.S. I'm away on Friday\nand maybe on Monday."),
  )
  made = printed([from_ana(1, "Poem: Rain", "{greeting}{rain}\n\n{closing}")], short_paper)
  expect made.poems() == [("Rain", rain)]
  expect made.summary == "Printed 1 poem on 2 pages, with 1 proof slip."
    and made.sets_aside(closing)
  expect made.slip_text().contains("Check the last lines.")
}

test "a poet whose name is a line near the end keeps it by signing below the poem" {
  poem = "{rain}\n\nit calls me\nAna\nand i answer"
  messages = [from_ana(1, "Poem: Rain", "{poem}\n\nThanks,\nAna")]
  made = printed(messages)
  expect made.poems() == [("Rain", poem)] and made.sets_aside("Thanks,\nAna")
  expect printed(messages, short_paper).summary == "Printed 1 poem on 3 pages, with 0 proof slips."
}

test "a lone greeting that doesn't name the teacher is set aside with a slip" {
  greeting = each("Dear Mr. President,", "Hello again")
  messages = [
    from_ana(4, "Letter", "{greeting}\n\n{snow}"),
    from_ben(4, "Dishes", "Dear Ms. Lee,\n\n{song}"),
  ]
  made = printed(messages)
  expect made.poems() == [("Letter", snow), ("Dishes", song)] and made.sets_aside(greeting)
  expect made.summary == "Printed 2 poems on 3 pages, with 1 proof slip."
  expect made.slip_text().starts_with("Proof slip for Ana")
    and made.slip_text().contains("Check the first lines.")
}

test "verse that's cut as a greeting or a sign-off causes a slip about that end" {
  (above, below, question) = each(
    ("A cold draft creeps below the door.", "", "Check the first lines."),
    ("", "Now it is too dark for reading.", "Check the last lines."),
    (
      "Hi Ms. Lee,\n\nThe sky goes dark.\nThe birds go quiet.\nWe run inside.\n\nSnow!",
      "",
      "Check the first lines.",
    ),
  )
  made = printed([from_ana(4, "Snow", "{above}\n\n{snow}\n\n{below}")])
  expect made.poems().map(poem => poem.1) == [snow] and made.slip_text().contains(question)
}

test "the poet's name is printed if it touches her poem, and causes a slip" {
  poem = "{snow}\n{each("- Ana", "by Ana Ruiz")}"
  made = printed([from_ana(4, "Snow", poem)])
  expect made.poems() == [("Snow", poem)] and made.slip_text().contains("Check the last lines.")
}

test "the poet's name is queried if it's the last line as the answers leave them" {
  expect poem_answered("{rain}\nAna", "join it | Ana").has_no_slip()
  expect poem_answered("{rain} Ana", "break it | Ana").slip_text().contains("Check the last lines.")
  expect poem_answered("{rain}\nAna\n\n{each("Thanks,\nAna", "Sent from my iPhone")}", "")
    .has_no_slip()
}

test "first and last take in a greeting, and cut chat" {
  letter = "Dear Mr. President,\n\n{snow}"
  chatty = "Hi Ms. Lee,\n\nI was sick on Tuesday so I did this at home."
  messages = [
    from_ana(4, "Letter", letter),
    from_ben(4, "Rain", "{chatty}\n\n{rain}\n\nThanks for your help!\n\nBen"),
    from("Zoe Park", 4, "Snow", "{snow}\n\nI could not think of an ending."),
  ]
  made = answered(
    messages,
    "message 1 ana@x\nfirst Dear Mr. President,\nmessage 2 ben@x\nlast let it\nfirst the rain\nmessage 3 zoe@x\nlast barks at it",
  )
  expect made.poems() == [("Letter", letter), ("Rain", rain), ("Snow", snow)] and made.has_no_slip()
  expect made.sets_aside(chatty) and made.sets_aside("Thanks for your help!\n\nBen")
  expect made.sets_aside("I could not think of an ending.")
}

test "a poem may begin and end mid-line, and the other lines keep their indents" {
  indent = each("", "   ")
  text = "Here goes: {rain} The End".lines().map(row => indent + row).join("\n")
  made = poem_answered(text, "first the rain\nlast let it")
  expect made.poems() == [("Rain", rain)] and made.has_no_slip()
  expect made.sets_aside("{indent}Here goes:") and made.sets_aside(" The End")
}

test "each line of a heading stays if it's above the first words" {
  text = "Hi Ms. Lee,\n\nTin Roof\nby Ana Ruiz\n\nI was sick.\n\n{rain}"
  below = "by Ana Ruiz\n\nI was sick.\n\n{rain}"
  (first, title, poem, cut) = each(
    ("the rain", "Tin Roof", rain[..], "I was sick."),
    ("by Ana", "Tin Roof", below[..], "Hi Ms. Lee,"),
    ("Roof", "Rain", text[text.size - below.size - 5..], "Hi Ms. Lee,\n\nTin"),
  )
  made = poem_answered(text, "first {first}")
  expect made.poems() == [(copy title, copy poem)] and made.sets_aside(cut) and made.has_no_slip()
}

test "first and last each settle the questions about their own end" {
  text = "Hello again\nrain\n{rain}\n\nWarmly,\nAna"
  expect poem_answered(text, "first rain the")
    .slip_text()
    .contains("message 1 It isn't clear where the poem ends")
  expect poem_answered(text, "last let it").slip_text().contains("Check the first lines.")
  expect poem_answered(text, "last let it").slip_text().contains("same as the title")
  expect poem_answered(text, "first the rain\nlast let it").has_no_slip()

  guessed = "Tin Roof\n\n{rain}"
  expect poem_answered(guessed, "first Tin").has_no_slip()
  expect poem_answered(guessed, "first the rain").slip_text().contains("taken as the title")
}

test "a plain letter causes no slip, and last settles a note below a poem" {
  letter = "Hi Ms. Lee,\n\nHere is my poem.\n\n{rain}\n\nThanks,\nAna\n\nSent from my iPhone"
  messages = [from_ana(4, "Rain", letter), from_ben(4, "Snow", "{snow}\n\nHope you like it!")]
  made = answered(messages, "message 2 ben@x\nlast barks at it")
  expect made.poems() == [("Rain", rain), ("Snow", snow)] and made.has_no_slip()
}

test "words that reach past the other end move it, and the slip asks about that" {
  text = "Hi Ms. Lee,\n\nRain\n\n{rain}\n\nThanks,\nAna"
  (given, poem, question) = each(
    ("first it Thanks,", "it\n\nThanks,\nAna", "Check the last lines."),
    ("last Rain the rain", "Rain\n\nthe rain", "Check the first lines."),
    ("last Lee,", "Hi Ms. Lee,", "Check the first lines."),
  )
  made = poem_answered(text, given)
  expect made.poems()[0].1.words().list() == poem.words().list()
    and made.slip_text().contains(question)
}

// Lines that may be around a poem. Only a routine one may be cut without asking.
table Around      | text: Str                               | is_routine: Bool | is_name: Bool = false {
  salutation      | "Hi Ms. Lee,"                           | true
  closing         | "Thanks,"                               | true
  signed_closing  | "Love, Ana"                             | true
  name            | "Ana Ruiz"                              | true             | true
  dashed_name     | "—ana r."                               | true             | true
  byline          | "by Ruiz"                               | true             | true
  class           | "Period 3"                              | true
  phone_line      | "Sent from my iPhone"                   | true
  about_poem      | "Here is my poem."                      | true
  long_greeting   | "Hello Ms. Lee, the sky is falling."    | false
  like_a_note     | "A cold draft creeps below the door."   | false
  like_a_courtesy | "Let me know if the swallows come back" | false
  sentence        | "The birds go quiet."                   | false
  other_name      | "The Moon"                              | false
  postscript      | "P.S. the plums are gone"               | false
  rule            | "--"                                    | false
  title           | "Snow!"                                 | false
}

// Each has a flag for whether a gap divides it from the next line toward the poem.
type Arounds = List<(Around, Bool)> where it.size <= 4

fn has_unusual_line(text: Str) -> Bool {
  text.lines()
    .any(row => row != "" and not Around.all.any(each => each.is_routine and each.text == row))
}

test "an end that loses an unusual line or keeps the poet's name has a slip until it's answered" (
  above: Arounds,
  below: Arounds,
  program: Program,
) {
  top = above.map(((line, is_apart)) => line.text + if is_apart { "\n\n" } else { "\n" }).join("")
  end = below
    .map(((line, is_apart)) => if is_apart { "\n\n{line.text}" } else { "\n{line.text}" })
    .join("")
  body = mail_programs.send(program, "{top}{snow}{end}".lines().map(text => Typed { text }))
  messages = [Message { ..from_ana(4, "Snow", ""), plain: body.plain, formatted: body.formatted }]

  found = submissions.from_message(1, messages[0])
  greeting = found.asides.first_where(each => each.kind.label == "Greeting")?.text else ""
  sign_off = found.asides.first_where(each => each.kind.label == "Sign-off")?.text else ""
  last_line = found.lines[found.lines.size - 1].text()
  ends_with_name =
    sign_off == "" and Around.all.any(each => each.is_name and each.text == last_line)

  for given in ["", "first snow on", "last barks at it", "ok"] {
    asked = answered(messages, "message 1 ana@x\n{given}").slip_text()
    if has_unusual_line(greeting) {
      expect asked.contains("Check the first lines.") == (given is "" | "last barks at it")
    }

    if has_unusual_line(sign_off) or ends_with_name {
      expect asked.contains("Check the last lines.") == (given is "" | "first snow on")
    }
  }
}

test "a slip asks about the ends in a fixed order, among its other questions" {
  (text, first, second) = each(
    ("Hi Ms. Lee,\n{snow}\nThanks,\nAna", "Check the first lines.", "Check the last lines."),
    (
      "Hello again\n\n{snow}\n\nSincerely,\nthe cold sea",
      "Check the last lines.",
      "Check the first lines.",
    ),
    ("Tin Roof\n\n{snow}\n\nWarmly,\nAna", "Check the last lines.", "taken as the title."),
    ("Tin Roof\n\n{snow}\n- Ana", "taken as the title.", "Check the last lines."),
  )
  asked = printed([from_ana(4, "Snow", text)]).slip_text()
  expect asked.cut_text(first).1 is some(rest) and rest.contains(second)
}
