// Which poem replaces which, and the slip for one that has lost lines.
import /src/mail { Message }
import /src/mail_programs { Program, Typed }
import /src/printing { answered, printed }
import /src/samples { from_ana, rain, snow, song, whole_rain }

fn winter_from_home(day: Int, poet: Str, text: Str) -> Message {
  Message { ..from_ana(day, "Winter", "Winter\nby {poet}\n\n{text}"), name: "Pat Ruiz" }
}

test "a brother's poem of the same title doesn't displace his sister's, and nor does his revision" {
  messages = [
    winter_from_home(4, "Ana Ruiz", snow),
    winter_from_home(5, "Leo Ruiz", song),
    winter_from_home(6, "Leo Ruiz", song.replace("plate", "dish")),
  ]
  (count, latest) = each((2, "plate"), (3, "dish"))
  made = printed(messages[..count])
  expect made.poems() == [("Winter", snow), ("Winter", song.replace("plate", latest))]
  expect made.summary == "Printed 2 poems on 3 pages, with 2 proof slips."
}

test "part of a poem that replaces the whole gets a slip that names the draft" {
  whole = from_ana(4, "Rain", "{rain}\n\nall night it counts\nthe nails in the roof")
  (subject, part) = each(("Re: Rain", "{rain} in"), ("Rain", "{rain}\n\nall night it cou"))
  made = printed([whole, from_ana(5, subject, part)])
  expect made.poems() == [("Rain", part)]
  expect made.summary == "Printed 1 poem on 2 pages, with 1 proof slip."
  expect made.slip_text().contains("This has fewer lines than the draft in message 1,")
}

test "lines are counted as the answers leave them" {
  messages = [from_ana(4, "Rain", rain), from_ana(5, "Rain", rain.replace("here\n   ", "here"))]
  expect answered(messages, "").slip_text().contains("fewer lines")
  expect answered(messages, "message 2 ana@x\nbreak here | and").has_no_slip()
}

type Day = Int where 0 <= it <= 3
type LineCount = Int where 2 <= it <= 6

// Every layout has the same twelve words, so each revises the one before.
data Layout { day: Day, line_count: LineCount, has_heading: Bool, has_gap: Bool, program: Program }
type Layouts = List<Layout> where 1 <= it.size <= 5

fn Layout.message(self) -> Message {
  var text = if @has_heading { "Rain\nby Ana Ruiz\n\n" } else { "" }
  for at in 1..=12 {
    text.add("raindrop{at}" + if at < @line_count { "\n" } else { " " })
    if at == 2 and at < @line_count and @has_gap { text.add("\n") }
  }

  sent = mail_programs.send(@program, text.lines().map(row => Typed { text: row.trim() }))
  Message { ..from_ana(@day, "Rain", ""), plain: sent.plain, formatted: sent.formatted }
}

test "a slip names the latest draft that had more lines, however the drafts were laid out" (
  layouts: Layouts,
) {
  made = printed(layouts.map(layout => layout.message()))
  in_order = List.filled_by(layouts.size, at => at).sorted_by(at => layouts[at].day)
  latest = layouts[in_order[in_order.size - 1]]
  longer = in_order.last_where(at => layouts[at].line_count > latest.line_count)
  for at in 0..layouts.size {
    expect made.slip_text().contains("fewer lines than the draft in message {at + 1},")
      == (longer == at)
  }
}

test "a poem sent again from another address is a revision, and each keeps its own address" {
  messages = [
    from_ana(4, "Rain", rain),
    Message { ..from_ana(5, "Rain", whole_rain), address: "ana@home" },
  ]
  made = answered(messages, "same ana@home ana@x")
  expect made.poems() == [("Rain", whole_rain)] and made.has_no_slip()
  expect made.set_aside.contains("<ana@x>")
  expect made.messages.lines().filter(row => row.starts_with("message"))
    == ["message 1 ana@x", "message 2 ana@home"]
}

type Account = Int where 0 <= it <= 5
type Links = List<(Account, Account)> where it.size <= 6

test "a poem is replaced exactly when a chain of pairs leads to a later sender" (links: Links) {
  messages = List.filled_by(6, at => Message { ..from_ana(at, "Rain", rain), address: "é{at}@x" })
  made = answered(messages, links.map(((one, other)) => "same É{one}@X é{other}@x\n").join(""))

  var latest = List.filled_by(6, at => at)
  for _ in links {
    for (one, other) in links {
      latest[one] = max(latest[one], latest[other])
      latest[other] = latest[one]
    }
  }

  for at in 0..6 {
    expect made.messages.contains("é{at}@x\n# “Rain”: on page") == (latest[at] == at)
  }
}
