import ./mail { Message }
import ./mail_programs { Program, Typed }
import ./samples { full_row, html }
import ./submissions
import ./words

table Top  | text: Str {
  nothing  | ""
  greeting | "Hi Ms. Lee,\n\n"
  title    | "Rain\n\n"
  all      | "Hi Ms. Lee,\nHere is my poem.\n\nRain\nby Ana Ruiz\n\n"
}

table Name | text: Str {
  given    | "Ana"
  whole    | "Ana Ruiz"
  initial  | "— ana r."
}

type Verses = Int where 1 <= it <= 4
type Above = Int where 0 <= it <= 2
type Gaps = List<Bool> where it.size <= 8

// None of the lines around the name is a phrase that the program knows.
data Signed {
  top: Top,
  verses: Verses,
  names_poet: Bool,  // The poem ends with a stanza that has the poet's name as a line.
  above: Above,      // Lines above the name, in its stanza.
  name: Name,
  below: Gaps,  // For each line below the name, whether a gap comes before it.
  has_quotation: Bool,
}

fn Signed.poem(self) -> Text {
  "on the tin roof\n".repeat(@verses) + if @names_poet { "\nAna\nit calls\n" } else { "" }
}

fn Signed.closing(self) -> Text {
  below = @below.map(has_gap => if has_gap { "\nroom 12\n" } else { "room 12\n" })
  "{"have a good weekend\n".repeat(@above)}{@name.text}\n{below.join("")}"
}

fn Signed.message(self, program: Program) -> Message {
  quotation = if @has_quotation {
    "\nFrom: lee@school.example\nSent: Monday\n\nSend me a poem,\nAna\n"
  } else {
    ""
  }

  rows = "{@top.text}{@poem()}\n{@closing()}{quotation}".lines().map(text => Typed { text })
  Message { ..mail_programs.send(program, rows), name: "Ana Ruiz", subject: "Rain" }
}

fn filled_rows(text: Str) -> List<Text> {
  text.lines().filter(row => row != "").map(row => copy row)
}

test "a sign-off is found by where the name is, whatever it says and whatever sent it" (
  signed: Signed,
  program: Program,
) {
  poem = filled_rows(signed.poem())
  closing = filled_rows(signed.closing())
  is_in_place = signed.above <= 1 and poem.size >= 3 and signed.below.size <= 6

  // A last line that's the name, with a blank row above it, is recognized anywhere.
  ends_with_lone_name = signed.below.is_empty() and (signed.above == 0 or program is :double_spaced)
  recognized = if ends_with_lone_name { 1 } else { 0 }
  taken = if is_in_place { closing.size } else { recognized }

  found = submissions.from_message(1, signed.message(program))
  set_aside = found.asides.first_where(each => each.kind.label == "Sign-off")?.text else ""
  expect found.lines.map(line => line.text()) == poem + closing[..closing.size - taken]
  expect filled_rows(set_aside) == closing.last_items(taken)
  prints_name_last = taken == 0 and signed.below.is_empty()
  expect found.queries.has(:end_unclear) == (taken > recognized or prints_name_last)
}

const verses = "on the tin roof\nall night\nand all day"

// Returns the poem's text and its queries.
fn recovered(text: Str) -> (Text, List<Query>) {
  found = submissions.from_message(1, Message {
    name: "Ana Ruiz",
    subject: "Rain",
    plain: mail.Plain { text },
  })

  (words.as_text(lines.join(found.lines)), found.queries)
}

test "what's recognized above the signed stanza is still set aside" {
  expect recovered("{verses}\n\nHope you like it!\n\nThanks,\nAna") == (verses, [:end_unclear])
  expect recovered("{verses}\n\nHope you like my poem!\n\nThanks,\nAna") == (verses, [])
}

test "a footer is one of the six lines below the name, and a marked signature isn't" {
  signed = "{verses}\n\nWarmly,\nAna{"\nroom 12".repeat(6)}"
  expect recovered("{signed}\n-- \nAna Ruiz\nChess club") == (verses, [:end_unclear])
  expect recovered("{signed}\n\nSent from my iPhone") == (signed, [])
}

test "only the last line that's just the name can start a sign-off" {
  poem = each("{verses}\n\nAna\nit calls\nAna\nagain", "{verses}\n\nit calls\nAna, come home")
  expect recovered(poem) == (poem, [])
}

test "a guess about a wrap at the end of the title or the greeting is queried" {
  full_title = "Title: Lines Written on the Bus on the Way Home from My Last Day of School"
  full_note = "Here is my poem for the winter anthology that you asked us to send in:"
  top = each(full_title, "{full_title}\nEver\n", "{full_note}\nlisten to me\n")
  expect not recovered("{top}\n{verses}\n\nThanks,\nAna").1.is_empty()
}

const wide_row = "{full_row} {full_row}"

// Returns the poem's text and the doubts about its breaks.
fn unwrapped(text: Str, source: Str = "") -> (Text, List<doubts.Doubt>) {
  message = Message { name: "Ana Ruiz", plain: mail.Plain { text }, formatted: html(source) }
  poem = lines.join(submissions.from_message(1, message).lines)
  (words.as_text(poem), poem.flat_map(word => word.doubts))
}

test "no break is a wrap if a longer row was left alone, anywhere but in the sign-off" {
  poem = "{full_row}\nto the sea\n{verses}"
  closing = each("", "\n\nAna", "\n\nAna\n\n{wide_row}")
  expect unwrapped("{poem}\n{wide_row}{closing}") == ("{poem}\n{wide_row}", [])
  expect unwrapped("{each("Title:", "Hi Ms. Lee,")} {wide_row}\n\n{poem}{closing}") == (poem, [])
}

test "a wide sign-off is still set aside when the rows above it turn out to be one line" {
  text = "{full_row}\n{full_row}\n{full_row}\nstream\n\nAna\n\n{wide_row}"
  poem = "{full_row} {full_row} {full_row} stream"
  expect unwrapped(text) == (poem, [:wrap_joined, :wrap_joined, :wrap_joined])
  expect unwrapped(text, "{poem}<br><br>Ana<br><br>{wide_row}") == (poem, [])
}

test "a wide sign-off may touch the poem, or only be found once its own rows are joined" {
  closing = each("sent from my phone {full_row}", "\n{full_row}\ngoodbye\nAna\n{wide_row}")
  expect unwrapped("{verses}\n{full_row}\n{full_row}\n{closing}")
    == ("{verses}\n{wide_row}", [:wrap_joined])
}

test "a wide disclaimer may differ between the versions, or be in the plain one alone" {
  text = "{verses}\n{full_row}\nstream\n\nAna\n\n{wide_row} <mailto:office@school.example>"
  poem = "{verses}\n{full_row} stream"
  expect unwrapped(text, "{poem}\n\nAna\n\n{each("", wide_row)}".replace("\n", "<br>"))
    == (poem, [])
}

table Greeting  | text: Str                      | may_be_verse: Bool {
  bare          | "hi"                           | true
  audience      | "Good morning, everyone!"      | true
  stranger      | "Dear Ms. Liberty,"            | true
  with_note     | "Hey, here is my poem."        | true
  surname       | "Dear Ms. Lee,"                | false
  both_teachers | "hello mr. okafor and ms. lee" | false
  two_lines     | "Hi,\nHere is my poem."        | false
  no_salutation | "Period 3"                     | false
}

table Closing | text: Str                       | is_sign_off: Bool {
  nothing     | ""                              | false
  quotation   | "Ms. Lee wrote:\n> Thanks, Ana" | false
  familiar    | "Thanks, Ana"                   | true
  by_position | "Ana\nroom 12"                  | true
  phone_line  | "Sent from my iPhone"           | true
}

test "a greeting is queried just when nothing else shows that the message is a letter" (
  greeting: Greeting,
  closing: Closing,
  program: Program,
) {
  rows = "{greeting.text}\n\n{verses}\n\n{closing.text}".lines().map(text => Typed { text })
  found = submissions.from_message(1, Message {
    ..mail_programs.send(program, rows),
    name: "Ana Ruiz",
    recipient_names: [each("Dana Lee", "Ms. Lee"), "Sam Good"],
  })

  expect words.as_text(lines.join(found.lines)) == verses
  expect found.queries.has(:start_unclear) == (greeting.may_be_verse and not closing.is_sign_off)
}
