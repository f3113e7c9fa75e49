// What running heads do to the files.
import unicode
import /src/booklet { Paper }
import /src/folding
import /src/mail { Message }
import /src/printing { Printout, printed }
import /src/samples { from, from_ana, from_ben }

const headed = Paper { width: 64, height: 10, has_heads: true }
const weather_head = "  Weather, by Ana Ruiz (continued)"

const subjects: List<Text> = [
  "rain", "snow", "wind", "frost", "fog", "hail", "thaw", "dusk", "smoke", "light",
]

const verbs: List<Text> = ["taps at", "leans on", "slides past", "waits by", "hums under"]

// Each of the first hundred lines is different.
fn verse(at: Size) -> Text {
  "the {subjects[at % 10]} {verbs[at / 10 % 5]} {if at < 50 { "the door" } else { "our fence" }}"
}

fn stanzas(sizes: [Size]) -> Text {
  var text = "", count = 0
  for size in sizes {
    for at in count..count + size { text.add("{verse(at)}\n") }
    text.add("\n")
    count += size
  }

  text
}

fn weather(stanza_sizes: [Size]) -> Message { from_ana(4, "Weather", stanzas(stanza_sizes)) }

// The rows of each page after the cover.
fn Printout.pages(self) -> List<List<Text>> {
  @booklet.split('\x0c').list()[1..].map(page => page.lines().map(row => copy row))
}

fn Printout.top_rows(self) -> List<Text> { @pages().map(page => copy page[0]) }

test "the cover and poems of one page have no head" {
  messages = [weather([4]), from_ben(4, "Street", stanzas([3]))]
  made = printed(messages, headed)
  expect made.summary == "Printed 2 poems on 3 pages, with 0 proof slips."
  expect made == printed(messages, Paper { ..headed, has_heads: false })
}

test "a head and its blank row take two rows, so a poem may take more pages" {
  made = printed([weather([3, 4, 3])], headed)
  expect made.summary == "Printed 1 poem on 4 pages, with 0 proof slips."
  expect made.top_rows() == ["  Weather", weather_head, weather_head]
  expect made.pages()[1] == [
    weather_head,
    "",
    "  the frost taps at the door",
    "  the fog taps at the door",
    "  the hail taps at the door",
    "  the thaw taps at the door",
    "",
    "",
    "",
    "  (new stanza follows){" ".repeat(41)}3",
  ]

  plain = printed([weather([3, 4, 3])], Paper { ..headed, has_heads: false })
  expect plain.summary == "Printed 1 poem on 3 pages, with 0 proof slips."
  expect printed([weather([4, 2, 3])], headed).summary == plain.summary
}

test "a stanza that's longer than a page runs on below each head" {
  made = printed([weather([20])], headed)
  expect made.summary == "Printed 1 poem on 5 pages, with 0 proof slips."
  expect made.top_rows() == ["  Weather", weather_head, weather_head, weather_head]
  expect printed([weather([88])], Paper { ..headed, height: 48 }).summary
    == "Printed 1 poem on 4 pages, with 0 proof slips."
}

test "a head has the title and the name that answers give" {
  messages = [
    weather([4, 4, 4, 4, 4]),
    from_ben(4, "Street", stanzas([3, 3])),
    from("Zoe Park", 4, "Seasons", stanzas([5, 5, 6, 5])),
  ]
  answers = "message 3 zoe@x\ntitle The Year\npoet Anonymous"
  made = printed(messages, Paper { ..headed, height: 16 }, answers)
  expect made.summary == "Printed 3 poems on 8 pages, with 0 proof slips."

  year_head = "  The Year, by Anonymous (continued)"
  expect made.top_rows()
    == ["  Weather", weather_head, weather_head, "  The Year", year_head, year_head, "  Street"]
}

expect printed([from_ana(4, "", stanzas([4, 2]))], headed).top_rows()
  == ["  Untitled", "  Untitled, by Ana Ruiz (continued)"]

test "a stanza that nearly fills a page stays whole, and causes no slip" {
  made = printed([weather([7, 8, 6])], headed)
  expect made.summary == "Printed 1 poem on 5 pages, with 0 proof slips."
  expect made.pages()[1][..8] == [copy weather_head] + List.filled_by(7, at => "  {verse(at)}")
  expect made.pages()[2][..8] == List.filled_by(8, at => "  {verse(7 + at)}")
  expect made.pages()[3][..3] == [weather_head, "", "  {verse(15)}"]
}

test "a head that's too wide is folded" {
  expect printed([weather([4, 2])], Paper { ..headed, width: 30 }).pages()[1][..4]
    == ["  Weather, by Ana Ruiz", "↳     (continued)", "", "  {verse(4)}"]
}

type StanzaSize = Int where 2 <= it <= 13
type StanzaSizes = List<StanzaSize> where 1 <= it.size <= 5
type TitleLength = Int where 0 <= it <= 40
data Poem { title_length: TitleLength, stanza_sizes: StanzaSizes }
type Poems = List<Poem> where 1 <= it.size <= 3
type ShortHeight = Int where 10 <= it <= 14
type NarrowWidth = Int where 36 <= it <= 50

fn Poem.title(self, number: Int) -> Text { "Song {number}{" 雨 la".repeat(@title_length)}" }

fn Poem.message(self, number: Int) -> Message {
  from("Poet{number} Ruiz", 4, "", stanzas(@stanza_sizes.map(size => Size(size))))
}

fn without_blanks(rows: [Text]) -> List<Text> { rows.filter(row => not row.is_empty()) }

test "each head names its page's poem, and only gives way when it has to, and no line changes" (
  poems: Poems,
  width: NarrowWidth,
  height: ShortHeight,
) {
  messages = List.filled_by(poems.size, at => poems[at].message(at))
  answers = List
    .filled_by(poems.size, at => "message {at + 1} poet{at}@x\ntitle {poems[at].title(at)}\n")
    .join("")
  made = printed(messages, Paper { width, height, has_heads: true }, answers)
  pages = made.pages()
  room = height - 2

  var rows_below_heads = List<Text>(), next = 0
  for number, poem in poems {
    expect made.messages.contains("poet{number}@x\n# No subject: on page {next + 2}\n")
    head = folding.rows("{poem.title(number)}, by Poet{number} Ruiz (continued)", 0, width)
    first = next
    var bodies = List<List<Text>>()
    while next == first or pages[next - 1][height - 1].contains("(") {
      page = pages[next]
      expect page.size == height and page[room].is_empty()
      expect page.all(row => unicode.display_width(row) <= width)

      has_head = page.first_items(head.size) == head
      body = page[(if has_head { head.size } else { 0 })..room]
      if next == first {
        expect not has_head
      } else {
        needed = rows_needed(poem, without_blanks(body)[0], room)
        expect has_head == (head.size + needed <= room)
        expect body[0].is_empty() == (head.size + 1 + needed <= room)
      }

      bodies.push(without_blanks(body))
      next += 1
    }

    var count = 0
    for size in poem.stanza_sizes {
      stanza = List.filled_by(size, at => "  {verse(count + at)}")
      expect size > room or bodies.any(body => stanza.all(row => body.has(row)))
      count += size
    }

    rows_below_heads.extend(bodies.flatten())
  }

  expect next == pages.size
  plain = printed(messages, Paper { width, height }, answers)
  expect rows_below_heads == plain.pages().flat_map(page => without_blanks(page[..room]))
}

// How many rows have to stay together, on a page that begins with this one.
fn rows_needed(poem: Poem, row: Str, room: Int) -> Int {
  var count = 0
  for size in poem.stanza_sizes {
    if row == "  {verse(count)}" and size <= room { return size }
    count += size
  }

  1
}
