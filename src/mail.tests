// These tests call the real Python code, in its sandbox.
import time
import ./formatted
import ./words

fn opened(path: grants.Readable) -> List<Message> {
  :ok(mailbox) = Mail.messages(path) else panic("the test's mail wasn't read")
  mailbox.messages
}

fn sample(number: Size) -> Message { opened(grants.readable("testdata/encodings.mbox"))[number] }

test "headers and text are decoded, and a line that starts with From stays in its poem" {
  expect sample(0) == Message {
    name: "Zoë Park",
    address: "zoe@school.example",
    recipient_names: ["Dana Lee"],
    subject: "Café",
    sent: time.parse("2027-01-04T09:00:00Z"),
    received: time.parse("2027-01-04T09:00:05Z"),
    plain: Plain {
      text: "“Café”\nFrom the hills\n\nFrom the sea\n",
      is_flowed: true,
      deletes_space: true,
    },
  }
}

test "both versions are found, despite a bad date and an unknown character set" {
  paragraph = Tag { name: "p", attributes: Map.of_pairs([("class", "a")]) }
  expect sample(1) == Message {
    address: "ben@school.example",
    is_reply: true,
    plain: Plain { text: "naïve" },
    formatted: [:open(paragraph), :text("naïve"), :close("p")],
    attachments: ["draft.txt"],
    is_charset_guessed: true,
  }
}

test "a message that was cut off is reported as damaged" {
  expect sample(2).damage == "part of it may be missing (CloseBoundaryNotFoundDefect)"
}

test "a folder of messages, a single message and a Maildir are read" {
  expect opened(grants.readable("testdata/folder")).map(m => m.subject) == ["First", "Second"]
  expect opened(grants.readable("testdata/folder/1.eml")).map(m => m.subject) == ["First"]
  expect opened(grants.readable("testdata/maildir")).map(m => m.subject) == ["Read", "Unread"]
}

test "a file that isn't mail is refused" {
  expect Mail.messages(grants.readable("testdata/folder/list.txt")) is :failed(_)
}

test "malformed headers and an understated character set don't cost a poem" {
  expect opened(grants.readable("testdata/careless.eml")) == [
    Message {
      name: "Zoë Park",
      address: "zoe@school.example",
      subject: "Café",
      plain: Plain { text: "镕雨" },
    },
  ]
}

test "a separator with no date starts a message, and a line of verse with a date doesn't" {
  found = opened(grants.readable("testdata/separators.mbox"))
  expect found.map(m => (m.subject, m.plain?.text else "")) == [
    ("Rain", "on the tin roof"),
    ("Shifts", "i waited\n\nFrom midnight to 4:30 in 2020\nMonday: nothing\n"),
  ]
}

test "a label that's slightly off alters no letter or mark" {
  found = opened(grants.readable("testdata/labels.mbox"))
  expect found.map(m => (m.plain?.text else "", m.is_charset_guessed))
    == [("i don’t know… why\n", true), ("café\n", false)]
}

test "a formatted version keeps its lines across a picture, and however a break is spelled" {
  found = formatted.read(opened(grants.readable("testdata/pieces.eml"))[0].formatted)
  expect words.as_text(found) == "the rain\ncomes\nknocking\nlike it lives here"
}
