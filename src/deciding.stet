// Turns the answers about one message into a ruling, and finds those that can't be applied.
import ./answers { Entry, Fault, Sides }
import ./envelopes
import ./lines
import ./mail { Message }
import ./rulings { Ruling, Rulings, Spacing, Span }
import ./submissions
import ./versions
import ./words { Phrase, Word }

// An answer whose words have been found.
type Decision =
  | first(Span)
  | last(Span)
  | spacing(Spacing, Size)
  | title(Text)
  | poet(Text)
  | drop
  | keep
  | ok

data Decided { line: Size, decision: Decision }

pub fn rule(
  number: Size,
  message: Message,
  footers: [Phrase],
  entries: [Entry],
  edit faults: List<Fault>,
) -> Ruling {
  letter = versions.read(message, envelopes.read(message).origin, footers).letter()
  edges = decide_all(entries.filter(entry => entry.answer.is_edge()), letter, edit faults)

  // The other answers are about the poem that those leave.
  bounded = Rulings { footers: copy footers, by_number: Map.of_pairs([(number, ruling_of(edges))]) }
  poem = lines.join(submissions.from_message(number, message, bounded).lines)
  others = decide_all(entries.filter(entry => not entry.answer.is_edge()), poem, edit faults)

  has_poem = message.damage is none and not (poem.is_empty() and edges.is_empty())
  var applicable = List<Decided>()
  for each in edges + others {
    if each.decision.needs_poem() and not has_poem {
      lack = if message.damage is none { "has no lines to print" } else { "is damaged" }
      faults.push(Fault { line: each.line, reason: "message {number} {lack}" })
    } else {
      applicable.push(each)
    }
  }

  faults.extend(clashes(applicable))
  ruling_of(applicable)
}

fn decide_all(entries: [Entry], among: [Word], edit faults: List<Fault>) -> List<Decided> {
  var found = List<Decided>()
  for entry in entries {
    decision = decide(entry, among) catch Fault(fault) {
      faults.push(fault)
      continue
    }

    found.push(Decided { line: entry.line, decision })
  }

  found
}

fn decide(entry: Entry, among: [Word]) -> Decision {
  match entry.answer {
    :first(phrase) => :first(find_span(phrase, among, entry.line))
    :last(phrase) => :last(find_span(phrase, among, entry.line))
    :spacing(spacing, ways) => :spacing(spacing, find_place(ways, among, entry.line))
    :title(title) => :title(title)
    :poet(poet) => :poet(poet)
    :drop => :drop
    :keep => :keep
    :ok => :ok
  }
}

fn find_span(phrase: [Text], letter: [Word], line: Size) -> Span {
  // The words are there, and nowhere else.
  claim if succeeds {
    result.end == result.start + phrase.size
      and result.end <= letter.size
      and every at in 0..letter.size {
        words.starts_with(letter[at..], phrase) == (at == result.start)
      }
  }

  start = only_place(words.places(letter, phrase), "what the student wrote", line)
  Span { start, end: start + phrase.size }
}

// Returns the position of the word after the place.
fn find_place(ways: [Sides], poem: [Word], line: Size) -> Size {
  places: List<Size> = ways.flat_map(sides => {
    words.places(poem, sides.before + sides.after).map(start => start + sides.before.size)
  })

  only_place(Set.of(places).keys(), "the poem's lines", line)
}

fn only_place(places: [Size], description: Str, line: Size) -> Size {
  match places {
    [place] => place
    [] => fail Fault { line, reason: "these words aren't in {description}" }
    else => fail Fault {
      line,
      reason: "these words match {places.size} places, so give more of them",
    }
  }
}

fn Decision.needs_poem(self) -> Bool { self is not :drop | :ok }

fn Decision.rules_out(self, other: Decision) -> Bool {
  match (self, other) {
    (:drop, _) => other.needs_poem()
    (:first(first), :last(last)) => not Ruling { first, last }.is_in_order()
    (:first(_), :first(_)) | (:last(_), :last(_)) => self != other
    (:spacing(one, at), :spacing(another, place)) => at == place and one != another
    (:title(_), :title(_)) | (:poet(_), :poet(_)) => self != other
    else => false
  }
}

// Both answers of a pair are bad, since either may be the mistake.
fn clashes(all: [Decided]) -> List<Fault> {
  all.filter_map(one => {
    other = try all.first_where(each => {
      one.decision.rules_out(each.decision) or each.decision.rules_out(one.decision)
    })

    reason = match (one.decision, other.decision) {
      (:first(_), :last(_)) | (:last(_), :first(_)) => "`last` comes before `first`, here and on"
      else => "this contradicts"
    }

    Fault { line: one.line, reason: "{reason} line {other.line}" }
  })
}

// Decisions that clash make no ruling.
fn ruling_of(all: [Decided]) -> Ruling {
  var ruling = Ruling {}
  if not clashes(all).is_empty() { return ruling }
  for each in all {
    match each.decision {
      :first(span) => ruling.first = span
      :last(span) => ruling.last = span
      :spacing(spacing, at) => ruling.spacings[at] = spacing
      :title(title) => ruling.title = title
      :poet(poet) => ruling.poet = poet
      :drop => ruling.is_dropped = true
      :keep => ruling.is_kept = true
      :ok => ruling.is_ok = true
    }
  }

  ruling
}
