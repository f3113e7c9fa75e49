// A poem's title and its poet's name, as they're guessed and as they're answered.
import /src/mail { Message }
import /src/printing { answered, printed }
import /src/samples { from, from_ana, from_ben, rain, snow, whole_rain, wrapped }

test "a subject that isn't printed whole is listed as set aside" {
  (subject, text) =
    each(("for my grandpa", "Title: Rain\n{rain}"), ("Poem: Corrected Vision", rain))
  made = printed([from_ana(1, subject, text)])
  expect made.set_aside.lines() == [
    "Message 1, from Ana Ruiz <ana@x>: {subject}",
    "  The subject isn't printed as it was sent.",
  ]
}

test "a byline that isn't printed as it was sent is listed as set aside" {
  made = printed([from_ana(1, "Rain", "Rain\nby ana :)\n\n{rain}")])
  expect made.booklet.contains("by Ana Ruiz\n") and made.sets_aside("ana :)")

  part = printed([from_ana(1, "Rain", "Rain\nby Ana\n\n{rain}")])
  expect part.set_aside == "Nothing was set aside.\n"
}

test "a line that's taken as the name of someone other than the sender causes a slip" {
  made = printed([from_ana(1, "Summer", "I sat\nby Lake Erie\n\n{rain}")])
  expect made.slip_text().contains("isn't the sender's")
}

test "a revision that's printed under another name than its draft causes a slip" {
  messages = [from_ana(1, "Rain", "Rain\nby Ana Ruiz\n\n{rain}"), from_ana(2, "Re: Rain", rain)]
  from_parent = messages.map(message => Message { ..message, name: "Maria Diaz" })
  expect printed(from_parent).slip_text().contains("under another name")
}

table Name | text: Str {
  poet     | "Ana Ruiz"
  sibling  | "Leo Ruiz"
  parent   | "Maria Diaz"
  place    | "Lake Erie"
}

data Credit { sender: Name, byline: Name? }
type Credits = List<Credit> where 1 <= it.size <= 4

test "a poem has a slip exactly when its sender and its drafts don't agree on its poet" (
  credits: Credits,
) {
  messages = List.filled_by(credits.size, at => {
    byline = if credits[at].byline is some(name) { "by {name.text}\n" } else { "" }
    Message { ..from_ana(at, "Rain", "Rain\n{byline}\n{rain}"), name: credits[at].sender.text }
  })

  made = printed(messages)
  last = credits[credits.size - 1]
  is_agreed = credits.all(each => (each.byline else each.sender) == last.sender)
  expect made.booklet.contains("by {(last.byline else last.sender).text}\n")
  expect made.slip_text().contains("Proof slip") == not is_agreed
}

test "a title and a poet are printed and indexed, and what they displace is set aside" {
  message = from_ana(4, "for grandpa", "Tin Roof\nby Lake Erie\n\n{rain}")
  made = answered([message], "message 1 ana@x\ntitle Storm | #2\npoet A. M. Ruiz")
  expect made.poems() == [("Storm | #2", rain)] and made.has_no_slip()
  expect made.booklet.contains("by A. M. Ruiz\n")
  expect made.index.contains("Storm | #2 (A. M. Ruiz)")
  expect made.set_aside.lines() == [
    "Message 1, from A. M. Ruiz <ana@x>: for grandpa",
    "  Byline:",
    "    | Lake Erie",
    "  Title:",
    "    | Tin Roof",
  ]
  expect answered([from_ana(4, "Rain", rain)], "message 1 ana@x\npoet Annie").sets_aside("Ana Ruiz")
}

test "an answered title makes a rewrite of a remark, and answered names tell siblings apart" {
  messages = [
    from("Pat Cole", 4, "Winter", snow),
    from("Pat Cole", 5, "Winter", rain),
    from_ben(4, "Snow", snow),
    from_ben(5, "Re: Snow", whole_rain),
  ]
  text =
    "message 1 pat@x\npoet Mia Cole\nmessage 2 pat@x\npoet Leo Cole\nmessage 4 ben@x\ntitle Snow"
  made = answered(messages, text)
  expect made.poems() == [("Snow", whole_rain), ("Winter", rain), ("Winter", snow)]
  expect made.summary.ends_with("2 proof slips.")
  expect made.slip_text().contains("mostly different words")
    and made.slip_text().contains("both were")
}

test "a title is handed down to a revision, and a name isn't" {
  messages = [from_ana(4, "Rain", rain), from_ana(5, "Re: Rain", whole_rain)]
  text = "message 1 ana@x\ntitle Storm\npoet Mia Cole"
  made = answered(messages, text)
  expect made.poems() == [("Storm", whole_rain)] and made.booklet.contains("by Ana Ruiz")
  expect made.slip_text().contains("Check the poet's name.")
  expect answered(messages, "{text}\nmessage 2 ana@x\npoet Ana Ruiz").has_no_slip()
}

test "a title settles only the questions about the title" {
  guessed =
    answered([from_ana(4, "Rain", "Tin Roof\n\n{wrapped}")], "message 1 ana@x\ntitle Tin Roof")
  expect guessed.slip_text().contains("from message 1 Line 1:")

  repeated = [from_ana(4, "Rain", "rain\n{rain}")]
  expect answered(repeated, "message 1 ana@x\ntitle RAIN").slip_text().contains("same as the title")
  expect answered(repeated, "message 1 ana@x\ntitle Storm").has_no_slip()
}
