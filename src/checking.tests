import ./mail { Plain }
import ./printing { printed }

const snow = "snow on the bus stop\nnobody speaks at all\none dog barks at it\none dog sleeps"

fn from(address: Str, text: Str = snow) -> Message {
  Message { name: "Ana Ruiz", address, subject: "Snow", plain: Plain { text } }
}

fn class() -> List<Message> { [from("ana@x"), from("lee@x"), from(""), from("ZOË@x")] }

fn faults(text: Str, messages: [Message] = class()) -> List<(Int, Text)> {
  _ = check(text, messages, ["lee@x"]) catch Refusal(refusal) {
    return refusal.faults.map(fault => (fault.line, fault.reason))
  }

  []
}

fn bad_lines(text: Str, messages: [Message] = class()) -> List<Int> {
  faults(text, messages).map(fault => fault.0)
}

test "comments, blank lines, a byte-order mark and any line ending are allowed" {
  text = "\u{feff}# Friday\n \n  # drop it\n message\t1  ana@x \ndrop\nwhat"
  expect bad_lines(text.replace("\n", each("\n", "\r\n", "\r"))) == [6]
}

test "a message line needs a student's number and that sender's address, in any capitals" {
  expect faults("message 1 ANA@X\nmessage 3 -\nmessage 4 zoë@x") == []
  expect faults("message 1 -\nmessage 3 ana@x\nmessage 2 lee@x\nmessage 5 ana@x\nmessage 0 -") == [
    (1, "message 1 has the address ana@x"),
    (2, "message 3 has the address -"),
    (3, "that message is the teacher's"),
    (4, "there's no such message"),
    (5, "there's no such message"),
  ]
}

test "a malformed message line is reported, and the answers below it only for their form" {
  header = each("", "1", "ana@x 1", "+1 ana@x", "1 ana@x drop", "99999999999999999999999 ana@x")
  expect bad_lines("message {header}\ndrop\ndrop it") == [1, 3]
}

test "every bad line is reported, in order" {
  expect faults("drop\nmessage 9 ana@x\nprint\nmessage 1 ana@x\ndrop it\ndrop") == [
    (1, "this needs a `message` line above it"),
    (2, "there's no such message"),
    (3, "there's no such answer"),
    (5, "expected `drop` alone"),
  ]
}

test "messages.txt is always accepted, and changes nothing" (headers: List<(Text, Text)>) {
  messages = class() + headers.map(((address, subject)) => Message { ..from(address), subject })
  made = printed(messages, teachers: ["lee@x"])
  expect printed(messages, answers: made.messages, teachers: ["lee@x"]) == made
}

test "keep is refused for a message that's damaged or has no lines" {
  messages = [Message { ..from("ana@x"), damage: "cut off" }, from("ana@x", "Hi Ms. Lee,")]
  expect faults("message 1 ana@x\nkeep\nmessage 2 ana@x\nkeep\ndrop", messages)
    == [(2, "message 1 is damaged"), (4, "message 2 has no lines to print")]
}

test "answers may be repeated, but not contradicted, even under another message line" {
  expect faults("message 1 ana@x\nkeep\nkeep\nmessage 3 -\ndrop\nmessage 1 ana@x\nkeep") == []
  expect faults("message 1 ana@x\nkeep\nmessage 3 -\nkeep\nmessage 1 ana@x\ndrop")
    == [(2, "this contradicts line 6"), (6, "this contradicts line 2")]
}

test "a poem has one title and one poet, and a dropped message has neither" {
  keyword = each("title", "poet")
  expect bad_lines("message 1 ana@x\n{keyword} A  B\nok\n{keyword} A B\n{keyword}") == [5]
  expect bad_lines("message 1 ana@x\n{keyword} A\nok\n{keyword} a") == [2, 4]
  expect bad_lines("message 1 ana@x\n{keyword} A\nok\ndrop") == [2, 4]
}

test "same needs two students' addresses, and then either will do for their messages" {
  expect faults("message 1 zoë@x\nsame ANA@x Zoë@x\nmessage 4 ana@x") == []
  expect faults("same ana@x\nsame anna@x ana@x\nsame ana@x lee@x\nsame ana@x -") == [
    (1, "expected `same ADDRESS ADDRESS`"),
    (2, "no student's message is from the first address"),
    (3, "no student's message is from the second address"),
    (4, "no student's message is from the second address"),
  ]
}

test "first and last need whole words, as they were sent, in just one place" {
  expect faults("message 1 ana@x\nfirst stop   nobody\nlast it one dog\nlast dog")
    == [(4, "these words match 2 places, so give more of them")]
  phrase = each("", "Snow", "sno", "on bus", "sleeps on")
  expect bad_lines("message 1 ana@x\n{each("first", "last")} {phrase}") == [2]
}

test "quoted mail and a marked signature have no place for first or last" {
  messages = [from("ana@x", "{snow}\n\nMs. Lee wrote:\n> the bus\n-- \nChess club")]
  expect faults("message 1 ana@x\nfirst the bus\nlast Chess club", messages)
    == [(3, "these words aren't in what the student wrote")]
}

test "last may overlap first, but not come before it, and each has one place" {
  expect faults("message 1 ana@x\nlast on the bus\nfirst on the bus\nfirst on the bus") == []
  (first, last) = each(("speaks", "nobody"), ("the bus", "on the bus"), ("on the bus", "the"))
  expect bad_lines("message 1 ana@x\nlast {last}\nok\nfirst {first}") == [2, 4]
  expect bad_lines("message 1 ana@x\nfirst snow\nfirst nobody\nlast sleeps") == [2, 3]
}

test "first gives lines to a message that had none, unless it's damaged" {
  note = from("ana@x", "Here is my poem.")
  text = "message 1 ana@x\nkeep\nfirst Here"
  expect faults(text, [note]) == []
  expect bad_lines(text, [Message { ..note, damage: "cut off" }]) == [2, 3]
}

test "join, break and gap need words on both sides, in just one place of the poem's lines" {
  keyword = each("join", "break", "gap")
  sides =
    each("", "|", "stop nobody", "stop |", "| nobody", "stop|nobody", "stop | all", "one | dog")
  expect bad_lines("message 1 ana@x\ntitle Bus Stop\n{keyword} {sides}") == [3]

  messages = [from("ana@x", "Hi Ms. Lee,\n\n{snow}")]
  text = "message 1 ana@x\n{keyword} one | dog\n{keyword} Lee, | snow\nlast at it"
  expect faults(text, messages) == [(3, "these words aren't in the poem's lines")]
  expect faults("{text}\nfirst Hi", messages) == []
}

test "a place has one spacing, however it's described" {
  text = "message 1 ana@x\ngap stop | nobody\njoin all | one"
  expect faults("{text}\ngap bus stop | nobody speaks") == []
  expect bad_lines("{text}\nbreak bus stop | nobody speaks") == [2, 4]
}

test "a footer has to begin a line of a student's mail, outside quoted mail" {
  messages = [
    from("ana@x", "{snow}\n-- \nChess club\n\nFrom: lee@x\nSent: Monday\n\nSend a poem"),
    from("lee@x", "Room 12"),
  ]
  expect faults("footer one dog\nfooter Chess club\nfooter dog", messages).map(fault => fault.0)
    == [3]
  phrase = each("", "One dog", "one do", "Send a poem", "Room 12")
  expect bad_lines("footer {phrase}", messages) == [1]
}

test "a footer has no place for other answers' words, wherever it's given" {
  expect bad_lines("message 1 ana@x\nlast sleeps\nfirst one dog\nfooter one dog sleeps") == [2]
}

table Piece | text: Str {
  message   | "\nmessage 1 ana@x\n"
  footer    | "\nfooter"
  first     | "\nfirst"
  last      | "\nlast"
  join      | "\njoin"
  gap       | "\ngap"
  title     | "\ntitle"
  keep      | "\nkeep\n"
  bar       | " |"
  hi        | " Hi"
  snow      | " snow"
  stop      | " stop"
  nobody    | " nobody"
  sleeps    | " sleeps"
  name      | " Ana"
}

test "any answers are refused, or else every word of the message is still in a file" (
  pieces: List<Piece>,
) {
  text = "Hi Ms. Lee,\n\nFrost\n\n{snow}\n\nAna"
  messages = [from("ana@x", text)]

  // Taking out the lines that were reported soon leaves answers that are accepted.
  var rows: List<Text> =
    "message 1 ana@x\n{pieces.map(piece => piece.text).join("")}".lines().map(row => copy row)
  loop {
    bad = bad_lines(rows.join("\n"), messages)
    if bad.is_empty() { break }
    for line in bad { rows[line - 1] = "" }
  }

  made = printed(messages, answers: rows.join("\n"))
  found = (made.booklet + made.set_aside).words().list()
  expect text.words().all(word => found.has(word))
}
