// Quoted mail, and the footers that answers name, aren't part of a poem.
import /src/mail { Message, Plain }
import /src/printing { answered, printed }
import /src/samples { chat, disclaimer, from_ana, from_ben, html, snow, song, whole_rain, wrapped }

test "a poem may open with From: and Date:" {
  poem = "From: the sea\nDate: every night\n\n{song}"
  made = printed([from_ana(4, "Postcard", poem)])
  expect made.poems() == [("Postcard", poem)]
  expect made.summary == "Printed 1 poem on 2 pages, with 0 proof slips."
}

fn divs(text: Str) -> Text {
  text.lines().map(row => "<div>{if row == "" { "<br>" } else { row }}</div>").join("")
}

test "a revision below Gmail's quotation is printed" {
  revised = "{snow}\nand then it stops"
  above = "Hi Ms. Lee,\n\n"
  attribution = "On Monday, Ms. Lee wrote:"
  quotation = "<blockquote class='gmail_quote'>Can you add a line?</blockquote>"
  reply = Message {
    ..from_ana(5, "Re: Snow", "{above}{attribution}\n> Can you add a line?\n\n{revised}"),
    formatted: html(
      "{divs(above)}<div class='gmail_quote'>{divs(attribution)}{quotation}{divs("\n{revised}")}</div>"
    ),
  }

  made = printed([from_ana(4, "Snow", snow), reply])
  expect made.poems() == [("Snow", revised)] and made.sets_aside(attribution)
  expect made.summary == "Printed 1 poem on 2 pages, with 0 proof slips."
}

test "a forwarded message is quoted mail, even below a quotation of its own" {
  headers = "---------- Forwarded message ---------\nFrom: Dana Lee\nDate: Mon, Jan 4, 2027\nSubject: Re: Snow\n\n"
  quotation = "<blockquote class='gmail_quote'>When is it due?</blockquote>"
  answer = "Send it by Friday.\nAny length will do."
  forward = Message {
    ..from_ana(4, "Fwd: Snow", "{snow}\n\n{headers}> When is it due?\n\n{answer}"),
    formatted: html(
      "{divs(snow)}<br><div class='gmail_quote'>{divs(headers)}{quotation}{divs(answer)}</div>"
    ),
  }

  made = printed([forward])
  expect made.poems() == [("Snow", snow)] and made.sets_aside(answer)
  expect made.summary == "Printed 1 poem on 2 pages, with 0 proof slips."
}

test "a footer is set aside, and doesn't make revisions of other poems or hide a wrap" {
  messages = [
    from_ana(4, "Rain", whole_rain),
    from_ana(5, "Re: Rain", chat),
    from_ana(6, "Snow", snow),
    from_ben(4, "Window", wrapped),
  ]
  footed = messages.map(message => {
    Message { ..message, plain: Plain { text: "{message.plain?.text else ""}\n\n{disclaimer}" } }
  })

  made = answered(footed, "footer This email is from a Springfield")
  expect made.handouts() == answered(messages, "").handouts()
  expect made.set_aside.count("  Footer:\n    | {disclaimer}\n") == 4
  expect made.summary
    == "Printed 3 poems on 4 pages, with 2 proof slips. No poem was taken from 1 message: see set-aside.txt."
}
