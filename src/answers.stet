// Reads the answers to the slips. checking compares them with the mail.
import ./rulings { Spacing }
import ./words { Phrase }

// The words on each side of a place.
pub data Sides { before: Phrase, after: Phrase }

// An answer about one message.
pub type Answer =
  | first(Phrase)
  | last(Phrase)
  | spacing(Spacing, List<Sides>)
  | title(Text)
  | poet(Text)
  | drop
  | keep
  | ok

pub fn Answer.is_edge(self) -> Bool { self is :first(_) | :last(_) }

pub data Entry { line: Size, answer: Answer }

pub data Footer { line: Size, phrase: Phrase }

// Two addresses that count as one.
pub data Pair { line: Size, first: Text, second: Text }

// A `message` line, with the words that follow its first, and the answers below it.
pub data Section { line: Size, header: Phrase, entries: List<Entry> = [] }

// A reason never quotes its line, so that "line N" in a report always names a bad one.
pub data Fault { line: Size, reason: Text }

pub data Sheet {
  footers: List<Footer> = [],
  pairs: List<Pair> = [],
  sections: List<Section> = [],
  faults: List<Fault> = [],
}

pub fn parse(text: Str) -> Sheet {
  var sheet = Sheet {}
  for at, row in text.replace("\r\n", "\n").replace("\r", "\n").lines() {
    line = at + 1
    all: Phrase = words.one_line(row).words().map(word => copy word)
    keyword = all.first() else continue
    if keyword.starts_with("#") { continue }

    if sheet.add(line, keyword, all[1..]) is some(reason) {
      sheet.faults.push(Fault { line, reason })
    }
  }

  sheet
}

// Returns the reason if the line is bad.
fn Sheet.add(edit self, line: Size, keyword: Str, rest: [Text]) -> Text? {
  match (keyword, rest) {
    ("footer", [_, ..]) => @footers.push(Footer { line, phrase: copy rest })
    ("same", [first, second]) => @pairs.push(Pair { line, first, second })
    ("message", _) => @sections.push(Section { line, header: copy rest })
    else => {
      answer = parse_answer(keyword, rest) else return usage(keyword)
      edit section = @sections.last() else return "this needs a `message` line above it"
      section.entries.push(Entry { line, answer })
    }
  }

  none
}

fn parse_answer(keyword: Str, rest: [Text]) -> Answer? {
  match (keyword, rest) {
    ("first", [_, ..]) => :first(copy rest)
    ("last", [_, ..]) => :last(copy rest)
    ("join", _) => :spacing(:space, try divisions(rest))
    ("break", _) => :spacing(:line_break, try divisions(rest))
    ("gap", _) => :spacing(:gap, try divisions(rest))
    ("title", [_, ..]) => :title(rest.join(" "))
    ("poet", [_, ..]) => :poet(rest.join(" "))
    ("drop", []) => :drop
    ("keep", []) => :keep
    ("ok", []) => :ok
    else => none
  }
}

// A poem may have "|" as a word, so any of them may be the divider.
fn divisions(all: [Text]) -> List<Sides>? {
  var found = List<Sides>()
  for at in 1..all.size - 1 {
    if all[at] == "|" {
      found.push(Sides { before: copy all[..at], after: copy all[at + 1..] })
    }
  }

  if found.is_empty() { none } else { found }
}

pub fn usage(keyword: Str) -> Text {
  match keyword {
    "same" => "expected `same ADDRESS ADDRESS`"
    "message" => "expected `message NUMBER ADDRESS`"
    "footer" | "first" | "last" => "expected `{keyword} WORDS`"
    "join" | "break" | "gap" => "expected `{keyword} WORDS | WORDS`"
    "title" | "poet" => "expected `{keyword} TEXT`"
    "drop" | "keep" | "ok" => "expected `{keyword}` alone"
    else => "there's no such answer"
  }
}
