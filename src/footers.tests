import ./lines
import ./mail { Message, Plain }
import ./mail_programs { Program, Typed }
import ./rulings { Rulings }
import ./samples { disclaimer, full_row, html }
import ./submissions { Submission }

fn footed(message: Message) -> Submission {
  named: List<Phrase> = [["Room", "12"], ["This", "email"]]
  submissions.from_message(1, Message { ..message, name: "Ana Ruiz" }, Rulings { footers: named })
}

// Returns the poem, and each text that was set aside.
fn parts(text: Str, source: Str) -> List<Text> {
  found = footed(Message { plain: Plain { text }, formatted: html(source) })
  var all: List<Text> = [words.as_text(lines.join(found.lines))]
  all + found.asides.map(aside => aside.text)
}

test "the highest footer takes all that's below it" {
  expect parts("rain\nfalls\nThis\nemail\nRoom 12\nsnow", "")
    == ["rain\nfalls", "This\nemail\nRoom 12\nsnow"]
}

test "both versions are cut, though one has gained marks or lost breaks" {
  expect parts("rain\nfalls\n*This email* ends", "rain<br>falls<br><b>This email</b> ends")
    == ["rain\nfalls", "This email ends"]
  expect parts("rain\nfalls\nThis email ends", "rain falls This email ends")
    == ["rain\nfalls", " This email ends"]
}

test "a footer's words may be in a line of the poem, even where the plain version wraps it" {
  poem = "{full_row} This email floats\naway"
  (below, source) = each(("", ""), ("\nThis email ends", "<br>This email ends"))
  found = parts("{full_row}\nThis email floats\naway{below}", poem.replace("\n", "<br>") + source)
  expect found[0] == poem and found[1..].join("") == below.trim()
}

test "a footer may be in one version alone" {
  poem = "rain on This email\nfalls"
  expect parts("{poem}\nThis email ends", "rain on This email<br>falls")
    == [poem, "This email ends"]
  expect parts(poem, "rain on This email<br>falls<br>This email ends") == [poem, "This email ends"]
}

test "a footer in a marked signature takes what's below it, and one in a quotation doesn't" {
  signature = "<div class='gmail_signature'>This email ends</div>"
  expect parts("", "rain{signature}falls") == ["rain", "This email ends\nfalls"]
  expect parts("", "rain<div class='gmail_quote'>{signature}</div>falls")
    == ["rain\nfalls", "This email ends"]
}

table Row     | text: Str {
  verse       | "on the tin roof"
  gap         | ""
  long        | "{full_row} to the sea"
  greeting    | "Hi Ms. Lee,"
  title       | "Rain"
  thanks      | "Thanks,"
  name        | "Ana"
  signature   | "-- "
  attribution | "Ms. Lee wrote:"
  quotation   | "> This email is mine"
}

type Rows = List<Row> where it.size <= 12

test "any message is judged as if its footer had never been added" (
  rows: Rows,
  program: Program,
  is_reply: Bool,
  has_gap: Bool,
) {
  message = Message {
    ..mail_programs.send(program, rows.map(row => Typed { text: row.text })),
    is_reply,
  }

  added = "{if has_gap { "\n" } else { "" }}{disclaimer}\nAna\n"
  var longer = copy message
  if edit longer.plain is some(plain) { plain.text.add(added) }
  if program is :gmail | :outlook | :apple_mail {
    longer.formatted += html(added.replace("\n", "<br>"))
  }

  found = footed(longer)
  expect found.asides.any(
    aside => aside.kind.label == "Footer" and aside.text == "{disclaimer}\nAna"
  )
  expect Submission { ..found, asides: found.asides.filter(aside => aside.kind.label != "Footer") }
    == submissions.from_message(1, Message { ..message, name: "Ana Ruiz" })
}
