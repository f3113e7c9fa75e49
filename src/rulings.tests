// What each answer does to the files.
import ./anthology { Anthology }
import ./booklet { Paper }
import ./checking
import ./mail { Message, Plain }
import ./words

const rain = "the rain comes knocking\nlike it lives here\n    and i let it"
const whole_rain = "{rain}\n\nall night it counts\nthe nails in the roof"
const snow = "snow on the bus stop\nnobody speaks at all\none dog barks at it"

const chat =
  "Thanks for the comments on it.\nI think I want to keep it the way it is.\nSee you on Monday."

fn sent(name: Str, day: Int, subject: Str, text: Str) -> Message {
  Message {
    name,
    address: "{name.cut(' ').0.lower_ascii()}@x",
    recipient_names: ["Dana Lee"],
    subject,
    sent: Moment.epoch() + 24h * day,
    plain: Plain { text },
  }
}

fn ana(day: Int, subject: Str, text: Str) -> Message { sent("Ana Ruiz", day, subject, text) }

fn answered(messages: [Message], text: Str, height: booklet.Height = 48) -> Anthology {
  decided = checking.check(text, messages, [])
  anthology.compile(messages, [], "Poems", Paper { width: 90, height }, decided)
}

// Each poem's title and lines, if it has a page to itself.
fn Anthology.poems(self) -> List<(Text, Text)> {
  @documents[0].text.split('\x0c').list()[1..].map(page => {
    rows = page.lines().map(row => row.trim_prefix("  "))
    (copy rows[0], rows[4..rows.size - 1].join("\n").trim_end())
  })
}

// The slips' wording, however it's wrapped.
fn Anthology.slips(self) -> Text { words.one_line(@documents[2].text) }

fn Anthology.has_no_slip(self) -> Bool { @slips() == "Nothing is in doubt." }

fn Anthology.sets_aside(self, text: Str) -> Bool {
  @documents[3].text.contains(text.lines().map(row => "    | {row}".trim_end() + "\n").join(""))
}

test "a dropped revision or remark is set aside, replaces nothing and causes no slip" {
  reply = each("{rain} in", chat)
  messages = [ana(4, "Rain", whole_rain), ana(5, "Re: Rain", reply)]
  expect not answered(messages, "").has_no_slip()

  made = answered(messages, "message 2 ana@x\ndrop")
  expect made.poems() == [("Rain", whole_rain)] and made.sets_aside(reply) and made.has_no_slip()
  expect made.summary.ends_with("No poem was taken from 1 message: see set-aside.txt.")
  expect made.documents[4].text.ends_with("# “Re: Rain”: no poem\n")
}

test "a dropped draft isn't compared with its revision" {
  messages = [ana(4, "Rain", "Tin Roof\n\n{whole_rain}"), ana(5, "Rain", rain)]
  made = answered(messages, "message 1 ana@x\ndrop")
  expect made.poems() == [("Rain", rain)] and made.has_no_slip()
  expect made.sets_aside("Tin Roof\n\n{whole_rain}")
}

test "a kept poem replaces its draft, and is printed beside its revision, which gets a slip" {
  messages = [ana(3, "Rain", rain), ana(4, "Rain", "{rain} in"), ana(5, "Re: Rain", "{rain} go")]
  made = answered(messages, "message 2 ana@x\nkeep")
  expect made.poems() == [("Rain", "{rain} in"), ("Rain", "{rain} go")] and made.sets_aside(rain)
  expect made.summary.ends_with("1 proof slip.")
  expect made.slips().contains("from message 3 The poet sent another poem")
}

test "a kept reply isn't a remark, and doesn't displace a poem that it wouldn't have" {
  reply = each(snow, "the rain comes knocking like it lives here")
  made = answered([ana(4, "Rain", rain), ana(5, "Re: Rain", reply)], "message 2 ana@x\nkeep")
  expect made.poems() == [("Rain", rain), ("Untitled", reply)] and made.has_no_slip()
}
