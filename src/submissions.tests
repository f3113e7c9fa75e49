import ./mail { Plain }
import ./mail_programs { Program, Typed }
import ./samples { html }

fn message(text: Str, subject: Str = "Rain") -> Message {
  Message { name: "Ana Ruiz", address: "Ana@school.example", subject, plain: Plain { text } }
}

fn poem(of: Message) -> Text { words.as_text(lines.join(from_message(1, of).lines)) }

fn labeled_asides(found: Submission) -> List<(Text, Text)> {
  found.asides.map(each => (copy each.kind.label, copy each.text))
}

test "the poem is found, and everything else is set aside" {
  text = "Hi Ms. Lee,\n\nRain\n\n  on tin\n    all night\n\n\n\n  then sun\n\nThanks,\nAna\n-- \nChess club"
  found = from_message(1, message(text, "my poem"))
  expect (found.title, found.poet, found.address, found.queries)
    == ("Rain", "Ana Ruiz", "ana@school.example", [])
  expect poem(message(text)) == "on tin\n  all night\n\nthen sun"
  expect labeled_asides(found) == [
    ("Greeting", "Hi Ms. Lee,"),
    ("Sign-off", "Thanks,\nAna"),
    ("Quotation or signature", "--\nChess club"),
  ]
}

test "a gap after every line is closed up, and queried" {
  padded = each(message("a\n\nb\n\n\n\nc\n\nd"), Message {
    formatted: html("<p>a</p><p>b</p><p>&nbsp;</p><p>c</p><p>d</p>"),
  })

  expect poem(padded) == "a\nb\n\nc\nd"
  expect from_message(1, padded).queries == [:double_spaced]
}

test "even a couplet may have been double-spaced" {
  expect poem(message("a\n\nb")) == "a\nb"
  expect from_message(1, message("a\n\nb")).queries == [:double_spaced]
}

test "blank lines that the poet typed between all the lines are kept" {
  expect poem(Message { ..message("a\n\nb\n\nc"), formatted: html("a<br><br>b<br><br>c") })
    == "a\n\nb\n\nc"
}

test "a reply's subject isn't a title, and a sentence may be a note" {
  expect from_message(1, message("on tin\nall night", "Re: Due Friday")).title is none
  expect from_message(1, message("Did you get it?", "Re: Rain")).is_short_reply()
  expect from_message(1, message("Did you get it?")).queries == [:may_be_note]
}

test "a damaged message's text is set aside" {
  found = from_message(1, Message { ..message("on tin\nall ni"), damage: "cut off" })
  expect found.lines.is_empty()
    and found.asides.map(each => each.text) == ["cut off", "on tin\nall ni"]
}

test "a plain version with other words is set aside" {
  found = from_message(1, Message {
    ..message("on tin\nall day"),
    formatted: html("on tin<br>all night"),
  })

  expect labeled_asides(found) == [("Plain version", "on tin\nall day")]
}

test "a plain version that only gained marks isn't listed again" {
  found = from_message(1, Message {
    ..message("*on* /tin/\n_all_ night\n\n> Send a\n> poem.\n-- \nChess club", "Re: Poems"),
    formatted: html("on tin<br>all night<div class='gmail_quote'>Send a poem.<br>Chess club</div>"),
  })

  expect labeled_asides(found) == [("Quotation or signature", "Send a poem.\nChess club")]
}

test "the poet's name comes from the sender or the byline" {
  expect from_message(1, message("Rain\nby Ana\n\non tin")).poet == "Ana Ruiz"
  expect from_message(1, message("Rain\nby Jo Ruiz\n\non tin")).poet == "Jo Ruiz"
}

test "a character set that was guessed is queried" {
  guessed = Message { ..message("on tin\nall night"), is_charset_guessed: true }
  expect from_message(1, guessed).queries == [:charset_guessed]
}

table Prefix       | text: Str         | passes_mail_on: Bool {
  nothing          | ""                | false
  tag              | "[EXTERNAL] "     | false
  word             | "Forward: "       | false
  reply            | "Re: "            | true
  forward          | "Fwd: "           | true
  unspaced_forward | "Fwd:"            | true
  tagged_forward   | "[EXTERNAL] FW: " | true
}

test "From: starts quoted mail only in a reply or a forward, or if it has an address" (
  program: Program,
  prefix: Prefix,
  is_reply: Bool,
) {
  above = each("", "on tin\nall night\n")
  sender = each("the sea", "lee@school.example")
  text = "{above}{each("", "_____\n")}From: {sender}\n{each("Date:", "Sent:")} @ night\nwith love\n"
  sent = mail_programs.send(program, text.lines().map(row => Typed { text: row }))
  is_quoted = is_reply or prefix.passes_mail_on or sender != "the sea"
  expect poem(Message { ..sent, subject: "{prefix.text}Rain", is_reply })
    == if is_quoted { above.trim() } else { text.trim() }
}

// The element that a mail program puts around other mail, and the first line in that.
table Wrapper      | subject: Str     | class: Str                          | top: Str                                  | is_open: Bool {
  gmail            | "Re: Rain"       | "gmail_quote gmail_quote_container" | "On Monday, Lee wrote:"                   | true
  no_attribution   | "Rain"           | "gmail_quote"                       | ""                                        | true
  reply_to_forward | "Re: Fwd: Poems" | "gmail_quote"                       | "El lunes, Lee escribió:"                 | true
  proton           | "Re: Rain"       | "protonmail_quote"                  | "On Monday, Lee wrote:"                   | true
  yahoo            | "Re: Rain"       | "yahoo_quoted"                      | "On Monday, Lee wrote:"                   | false
  forward          | "Fwd: Re: Rain"  | "gmail_quote"                       | ""                                        | false
  retitled_forward | "Rain"           | "gmail_quote"                       | "---------- Forwarded message ---------"  | false
  spanish_forward  | "Rain"           | "gmail_quote"                       | "---------- Mensaje reenviado ----------" | false
}

// What may come below the first quotation in there. A student only types the word "mine".
table Below | source: Str {
  line      | "<div>mine</div>"
  bare_line | "mine<br>"
  indented  | "<blockquote style='margin:0 0 0 40px'>mine</blockquote>"
  quotation | "<blockquote class='gmail_quote'>theirs</blockquote>"
  signature | "<div class='gmail_signature'>chess</div>"
}

table Quoted | source: Str {
  line       | "<div>theirs</div>"
  indented   | "<blockquote>theirs</blockquote>theirs"
  reply      | "<div class='gmail_quote'><blockquote class='gmail_quote'>theirs</blockquote>theirs</div>"
}

test "what's typed below a reply's quotation is the student's, and no quoted word ever is" (
  quoted: List<Quoted>,
  below: List<Below>,
  is_nested: Bool,
) {
  wrapper = each(Wrapper.all)
  theirs = quoted.map(piece => piece.source).join("")
  inside = "<blockquote class='gmail_quote'>{theirs}</blockquote>{below.map(piece => piece.source).join("")}"
  source = "<div>mine</div><div class='{wrapper.class}'><div>{wrapper.top}</div>{if is_nested { "<div>{inside}</div>" } else { inside }}</div>"
  reply = Message { subject: wrapper.subject, formatted: html(source) }
  sent = versions.read(reply, envelopes.read(reply).origin, [])
  typed = if wrapper.is_open { source.count("mine") } else { 1 }
  expect sent.letter().map(word => word.text) == List.filled(typed, "mine")
}
