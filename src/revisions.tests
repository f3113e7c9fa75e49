import ./mail { Message, Plain }

const rain = "rain on the tin roof\nall night long\nand nobody sleeps"
const new_rain = "rain on the tin roof\nall night long\nand nobody minds"
const snow = "snow on the quiet field\nmakes a page\nfor the fox"

fn sent(day: Int?, subject: Str, text: Str, address: Str = "ana@school.example") -> Message {
  Message {
    address,
    subject,
    sent: day.map(number => Moment.epoch() + 24h * number),
    plain: Plain { text },
  }
}

// Returns each printed poem's message number, title and queries.
fn printed(messages: [Message]) -> List<(Int, Text, List<Query>)> {
  all = List.filled_by(messages.size, at => submissions.from_message(at + 1, messages[at]))
  select(all).poems.map(poem => (poem.number, poem.shown_title(), poem.queries))
}

test "the latest by date is printed, whatever the mailbox's order" {
  expect printed([sent(3, "RAIN v2", new_rain), sent(1, "Rain", rain)]) == [(1, "RAIN", [])]
}

test "replies keep the poem's title" {
  expect printed([sent(1, "Rain", rain), sent(2, "Re: Rain", new_rain), sent(3, "Re: Rain", rain)])
    == [(3, "Rain", [])]
}

test "a rewrite with its title replaces a revision that had kept that title" {
  rewrite = sent(3, each("Re: Rain", "my poem"), "Rain\n\n{snow}")
  expect printed([sent(1, "Rain", rain), sent(2, "Re: Rain", new_rain), rewrite])
    == [(3, "Rain", [:rewritten])]
}

test "a reply that goes back to a replaced draft keeps its title, and doesn't displace the rewrite" {
  expect printed([sent(1, "Rain", rain), sent(2, "Rain", snow), sent(3, "Re: Rain", new_rain)])
    == [(2, "Rain", [:rewritten]), (3, "Rain", [:both_printed])]
}

test "a revision may add stanzas, but a poem that borrows a phrase isn't one" {
  expect printed([sent(1, "", rain), sent(2, "", "{rain}\n\n{snow}\nand the crow")])
    == [(2, "Untitled", [])]
  expect printed([sent(1, "", "rain\non"), sent(2, "", rain)]).size == 2
}

test "different poems and different poets are all printed" {
  expect printed([sent(1, "Rain", rain), sent(2, "Snow", snow)]).size == 2
  expect printed([sent(1, "haiku", "Haiku\n\n{rain}"), sent(2, "haiku", "Haiku\n\n{snow}")]).size
    == 2
  expect printed([sent(1, "Rain", rain), sent(2, "Rain", rain, "ben@school.example")]).size == 2
  expect printed([sent(1, "Rain", rain, ""), sent(2, "Rain", rain, "")]).size == 2
}

test "a remark, a fragment or a damaged message doesn't replace a poem" {
  first = sent(1, "Rain", rain)
  expect printed([first, sent(2, "Re: Rain", "Did you get it?")]) == [(1, "Rain", [])]
  expect printed([first, Message { ..sent(2, "Rain", new_rain), damage: "cut off" }])
    == [(1, "Rain", [])]
  expect printed([first, sent(2, "Rain", "oops\nsorry")])
    == [(1, "Rain", []), (2, "Rain", [:both_printed])]
}

test "a replacement that's a guess is queried" {
  first = sent(1, "Rain", rain)
  expect printed([first, sent(2, "Rain", snow)]) == [(2, "Rain", [:rewritten])]
  expect printed([first, sent(2, "Tin", new_rain)]) == [(2, "Tin", [:retitled])]
  expect printed([first, sent(1, "Rain", new_rain)]) == [(2, "Rain", [:order_unknown])]
  expect printed([first, sent(none, "Rain", new_rain)]) == [(1, "Rain", [:order_unknown])]
}

// Says whether an untitled reply with new words is a remark on the poem.
fn is_remark_on(poem: Message, reply: Message) -> Bool {
  select([submissions.from_message(1, poem), submissions.from_message(2, reply)]).left_out.has(2)
}

test "a reply follows a poem by its title or by its thread" {
  (subject, reply) = each(
    ("my poem", "Re: tin roof!"),
    ("my poem", "RE: Re: My  Poem"),
    ("Fwd: my poem", "Re: my poem"),
    ("", "Re:"),
    ("Re: Winter anthology", "Re: Tin Roof"),
  )
  expect is_remark_on(sent(1, subject, "Tin Roof\n\n{rain}"), sent(2, reply, snow))
}

test "a reply in another thread, or to the call for poems, follows nothing" {
  (subject, reply) = each(
    ("my poem", "Re: my other poem"),
    ("🌧", "Re: ❄"),
    ("Re: Winter anthology", "Re: Winter anthology"),
  )
  expect not is_remark_on(sent(1, subject, "Tin Roof\n\n{rain}"), sent(2, reply, snow))
}

test "a reply with no Re: follows a poem only by its title" {
  poem = sent(1, "my poem", "Tin Roof\n\n{rain}")
  expect is_remark_on(poem, Message { ..sent(2, "Tin Roof", snow), is_reply: true })
  expect not is_remark_on(poem, Message { ..sent(2, "my poem", snow), is_reply: true })
}

test "a reply with no date or no sender follows nothing" {
  expect not is_remark_on(sent(1, "Rain", rain), sent(none, "Re: Rain", snow))
  expect not is_remark_on(sent(1, "Rain", rain, ""), sent(2, "Re: Rain", snow, ""))
}

test "any heading is a title of its own" {
  title = each("Snow\n", "Untitled\n", "Title: snow")
  expect not is_remark_on(sent(1, "Rain", rain), sent(2, "Re: Rain", "{title}\n{snow}"))
}

test "a revision in another poem's thread replaces only the poem whose words it keeps" {
  expect printed([sent(1, "Rain", rain), sent(2, "Snow", snow), sent(3, "Re: Snow", new_rain)])
    == [(2, "Snow", []), (3, "Rain", [:both_printed])]
}

type Day = Int where -2 <= it <= 2
data Sent { day: Day, is_ben: Bool, is_snow: Bool }

test "each poet's latest of each poem is printed, and the rest are listed" (all: List<Sent>) {
  found = List.filled_by(all.size, at => {
    each = all[at]
    (subject, text) = if each.is_snow { ("Snow", snow) } else { ("Rain", rain) }
    submissions.from_message(
      at + 1,
      sent(each.day, subject, text, if each.is_ben { "b@x" } else { "a@x" }),
    )
  })

  var latest = Map<(Bool, Bool), (Int, Int)>()
  for at, each in all {
    edit best = latest.get_or_insert((each.is_ben, each.is_snow), (each.day, at + 1))
    if each.day >= best.0 { best = (each.day, at + 1) }
  }

  selection = select(found)
  expect selection.poems.map(poem => poem.number).sorted()
    == latest.values().map(best => best.1).sorted()
  expect selection.poems.size + selection.replaced.size == all.size
}

test "a replacement that's a guess is still queried once its poem is revised" {
  first = sent(1, "Rain", rain)
  expect printed([first, sent(2, "Rain", snow), sent(3, "Rain", "{snow} cub")])
    == [(3, "Rain", [:rewritten])]
  expect printed([first, sent(2, "Tin", new_rain), sent(3, "Tin", new_rain)])
    == [(3, "Tin", [:retitled])]
  expect printed([first, sent(2, "Re: Rain", rain), sent(3, "Tin", rain)])
    == [(3, "Tin", [:retitled])]
  expect printed([sent(none, "Rain", rain), sent(2, "Rain", rain), sent(3, "Rain", rain)])
    == [(3, "Rain", [:order_unknown])]
}

fn arrived(day: Int, take message: Message) -> Message {
  Message { ..message, received: Moment.epoch() + 24h * day }
}

test "a revision that a slow clock dates before its draft causes a slip" {
  expect printed([arrived(4, sent(4, "Rain", rain)), arrived(5, sent(1, "Rain", new_rain))])
    == [(1, "Rain", [:order_unknown])]
}

data Delivery { day: Day?, arrival: Day }
type Deliveries = List<Delivery> where 1 <= it.size <= 5

test "whatever the senders' clocks say, the last draft to arrive is printed, or there's a slip" (
  all: Deliveries,
) {
  chosen = printed(all.map(each => arrived(each.arrival, sent(each.day, "Rain", rain))))
  [(number, _, queries)] = chosen else panic("one revision should be printed")
  is_last = all.all(each => each.arrival <= all[number - 1].arrival)
  expect is_last or queries == [:order_unknown]
}

table Prefix | text: Str {
  reply      | "Re: "
  shouted    | "RE:"
  forward    | "Fwd: "
  external   | "[EXTERNAL] "
  class      | "[8b-english] "
}

test "a reply follows its poem whatever has been put before either subject" (
  on_poem: List<Prefix>,
  before: List<Prefix>,
  after: List<Prefix>,
) {
  subject = each("my poem", "Tin Roof")
  first = on_poem.filter(prefix => prefix is not :reply | :shouted).map(prefix => prefix.text)
  second = (before + [each(Prefix.reply, Prefix.shouted)] + after).map(prefix => prefix.text)
  reply = Message { ..sent(2, second.join("") + subject, snow), is_reply: true }
  expect is_remark_on(sent(1, first.join("") + subject, "Tin Roof\n\n{rain}"), reply)
}

table Signer  | name: Str  | is_leo: Bool {
  ana         | "Ana Ruiz" | false
  ana_short   | "ana"      | false
  ana_initial | "Ana R."   | false
  leo         | "Leo Ruiz" | true
  leo_short   | "LEO"      | true
}

data Winter { signer: Signer, is_snow: Bool }
type Winters = List<Winter> where it.size <= 6

test "poems with one title and address are only replaced by their own poets or their own words" (
  all: Winters,
) {
  messages = List.filled_by(all.size, at => {
    Message {
      ..sent(at, "Winter", if all[at].is_snow { snow } else { rain }),
      name: all[at].signer.name,
    }
  })

  chosen = printed(messages).map(poem => poem.0)
  for at, poem in all {
    is_revised = all[at + 1..].any(
      later => later.signer.is_leo == poem.signer.is_leo or later.is_snow == poem.is_snow
    )
    expect chosen.has(at + 1) == not is_revised
  }
}

const fog = "The fog is a coat. Nobody wears it. It hangs there."
const sun = "A sun comes up. We squint. School starts."

type LineCount = Int where 1 <= it <= 3
data Brief { is_ben: Bool, is_fog: Bool, line_count: LineCount, is_reply: Bool }
type Briefs = List<Brief> where it.size <= 8

fn Brief.message(self, day: Int) -> Message {
  sentences = (if @is_fog { fog } else { sun }).split_text(". ").list()
  rows = sentences[..@line_count - 1].map(sentence => "{sentence}.\n")
  text = rows.join("") + sentences[@line_count - 1..].join(". ")
  sent(day, if @is_reply { "Re: Poems" } else { "" }, text, if @is_ben { "b@x" } else { "a@x" })
}

fn Brief.is_short_reply(self) -> Bool { @is_reply and @line_count < 3 }

fn Brief.corrects(self, earlier: Brief) -> Bool {
  @is_ben == earlier.is_ben
    and @is_fog == earlier.is_fog
    and not (@is_short_reply() and earlier.line_count == 3)
}

test "a very short reply revises its sender's very short poem, and nothing else" (all: Briefs) {
  var poems = List<(Int, Brief)>()
  for at, each in all {
    if not each.is_short_reply() or poems.any(poem => each.corrects(poem.1)) {
      poems.push((at + 1, each))
    }
  }

  latest =
    poems.filter(poem => not poems.any(later => later.0 > poem.0 and later.1.corrects(poem.1)))
  chosen = printed(List.filled_by(all.size, at => all[at].message(at)))
  expect chosen.map(poem => (poem.0, poem.2 == [:may_be_note]))
    == latest.map(poem => (poem.0, poem.1.line_count < 3))
}

test "a corrected couplet keeps its own title, and not that of a longer poem with its words" {
  couplet = "The fog is a coat.\nNobody wears it."
  longer = sent(2, "Mist", "{couplet}\nIt hangs there.")
  expect printed([sent(1, "Fog", couplet), longer, sent(3, "Re: Fog", couplet)])
    == [(2, "Mist", [:retitled]), (3, "Fog", [:may_be_note])]
}
