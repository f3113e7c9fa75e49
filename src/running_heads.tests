// What running heads do to the files.
import ./anthology { Anthology }
import ./booklet { Paper }
import ./checking
import ./mail { Message, Plain }

const headed = Paper { width: 64, height: 10, has_heads: true }
const weather_head = "  Weather, by Ana Ruiz (continued)"

const subjects: List<Text> = [
  "rain", "snow", "wind", "frost", "fog", "hail", "thaw", "dusk", "smoke", "light",
]

const verbs: List<Text> = ["taps at", "leans on", "slides past", "waits by", "hums under"]

// Each of the first hundred lines is different.
fn verse(at: Size) -> Text {
  "the {subjects[at % 10]} {verbs[at / 10 % 5]} {if at < 50 { "the door" } else { "our fence" }}"
}

fn sent(name: Str, subject: Str, stanza_sizes: [Size]) -> Message {
  var text = "", count = 0
  for size in stanza_sizes {
    for at in count..count + size { text.add("{verse(at)}\n") }
    text.add("\n")
    count += size
  }

  Message { name, address: "{name.cut(' ').0.lower_ascii()}@x", subject, plain: Plain { text } }
}

fn weather(stanza_sizes: [Size]) -> Message { sent("Ana Ruiz", "Weather", stanza_sizes) }

fn printed(messages: [Message], paper: Paper, answers: Str = "") -> Anthology {
  anthology.compile(messages, [], "Poems", paper, checking.check(answers, messages, []))
}

// The rows of each page after the cover.
fn Anthology.pages(self) -> List<List<Text>> {
  @documents[0].text.split('\x0c').list()[1..].map(page => page.lines().map(row => copy row))
}

fn Anthology.top_rows(self) -> List<Text> { @pages().map(page => copy page[0]) }

test "the cover and poems of one page have no head" {
  messages = [weather([4]), sent("Ben Okafor", "Street", [3])]
  made = printed(messages, headed)
  expect made.summary == "Printed 2 poems on 3 pages, with 0 proof slips."
  expect made == printed(messages, Paper { ..headed, has_heads: false })
}

test "a head and its blank row take two rows, so a poem may take more pages" {
  made = printed([weather([3, 4, 3])], headed)
  expect made.summary == "Printed 1 poem on 4 pages, with 0 proof slips."
  expect made.top_rows() == ["  Weather", weather_head, weather_head]
  expect made.pages()[1] == [
    weather_head,
    "",
    "  the frost taps at the door",
    "  the fog taps at the door",
    "  the hail taps at the door",
    "  the thaw taps at the door",
    "",
    "",
    "",
    "  (new stanza follows){" ".repeat(41)}3",
  ]

  plain = printed([weather([3, 4, 3])], Paper { ..headed, has_heads: false })
  expect plain.summary == "Printed 1 poem on 3 pages, with 0 proof slips."
  expect printed([weather([4, 2, 3])], headed).summary == plain.summary
}

test "a stanza that's longer than a page runs on below each head" {
  made = printed([weather([20])], headed)
  expect made.summary == "Printed 1 poem on 5 pages, with 0 proof slips."
  expect made.top_rows() == ["  Weather", weather_head, weather_head, weather_head]
  expect printed([weather([88])], Paper { ..headed, height: 48 }).summary
    == "Printed 1 poem on 4 pages, with 0 proof slips."
}

test "a head has the title and the name that answers give" {
  messages = [
    weather([4, 4, 4, 4, 4]),
    sent("Ben Okafor", "Street", [3, 3]),
    sent("Zoe Park", "Seasons", [5, 5, 6, 5]),
  ]
  answers = "message 3 zoe@x\ntitle The Year\npoet Anonymous"
  made = printed(messages, Paper { ..headed, height: 16 }, answers)
  expect made.summary == "Printed 3 poems on 8 pages, with 0 proof slips."

  year_head = "  The Year, by Anonymous (continued)"
  expect made.top_rows()
    == ["  Weather", weather_head, weather_head, "  The Year", year_head, year_head, "  Street"]
}

expect printed([sent("Ana Ruiz", "", [4, 2])], headed).top_rows()
  == ["  Untitled", "  Untitled, by Ana Ruiz (continued)"]

test "a stanza that nearly fills a page stays whole, and causes no slip" {
  made = printed([weather([7, 8, 6])], headed)
  expect made.summary == "Printed 1 poem on 5 pages, with 0 proof slips."
  expect made.pages()[1][..8] == [copy weather_head] + List.filled_by(7, at => "  {verse(at)}")
  expect made.pages()[2][..8] == List.filled_by(8, at => "  {verse(7 + at)}")
  expect made.pages()[3][..3] == [weather_head, "", "  {verse(15)}"]
}

test "a head that's too wide is folded" {
  expect printed([weather([4, 2])], Paper { ..headed, width: 30 }).pages()[1][..4]
    == ["  Weather, by Ana Ruiz", "↳     (continued)", "", "  {verse(4)}"]
}
