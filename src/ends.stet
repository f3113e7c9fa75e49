// Decides whether a poem's first or last lines are in doubt. Every reason for asking about them is
// here, including rule 17 in NOTES.md. greetings guesses where they are, and edges moves them.
import ./doubts { Query }
import ./envelopes { Envelope }
import ./greetings { Letter }
import ./lines { Line }
import ./phrases { ends_sentence, mentions }
import ./words { Word }

// How a letter was divided into a greeting, a poem and a sign-off.
pub data Division {
  letter: Letter,              // This is how its phrases alone divide it.
  is_ended_by_position: Bool,  // Lines above those phrases went too, such as a signed stanza's.

  // An answer made the poem take in more than was guessed. It only settles its own end.
  is_start_moved_up: Bool,
  is_end_moved_down: Bool,
}

// The queries are in the order in which a slip asks them.
pub fn queries(division: Division, envelope: Envelope) -> List<Query> {
  var found = List<Query>()
  if division.is_start_moved_up or is_greeting_unclear(division.letter, envelope) {
    found.push(:start_unclear)
  }

  if division.is_end_moved_down
      or division.is_ended_by_position
      or is_sign_off_unclear(division.letter, envelope) {
    found.push(:end_unclear)
  }

  if may_be_letter_poem(division, envelope) { found.push_unique(:start_unclear) }
  found
}

// With no sign-off below it, the sender's name may be one. This is asked apart from the rest, since
// it goes by the lines as a `join` or a `break` leaves them.
pub fn last_line_query(poem: [Line], closing: [Word], envelope: Envelope) -> Query? {
  last = try poem.last()
  if closing.is_empty() and greetings.is_only_name(last, envelope.poet) {
    :end_unclear
  } else {
    none
  }
}

pub fn is_greeting_unclear(letter: Letter, envelope: Envelope) -> Bool {
  may_be_misplaced(letter.opening, letter.poem)
    or is_lone_note(letter.opening, letter.closing)
    or not is_routine(letter.opening, envelope)
}

pub fn is_sign_off_unclear(letter: Letter, envelope: Envelope) -> Bool {
  touches_poem = letter.closing.first() is some(below) and not below.follows_gap()
  may_begin_in_poem = letter.poem.last_items(2)
    .any(line => line.follows_gap() and greetings.is_bare_sign_off(line.text()))
  touches_poem
    or may_begin_in_poem
    or is_lone_note(letter.closing, letter.opening)
    or not is_routine(letter.closing, envelope)
}

// Says whether the greeting may really end a little sooner or later.
fn may_be_misplaced(opening: [Line], poem: [Line]) -> Bool {
  above = opening.last() else return false
  first = poem.first() else return false
  touches_poem = not first.follows_gap() and not above.text().ends_with(":")
  is_lone_sentence =
    ends_sentence(first.text()) and first.words.size > 3 and greetings.ends_stanza(poem, 0)
  may_hold_verse = above.was_joined() and not ends_sentence(above.text())
  touches_poem or is_lone_sentence or may_hold_verse
}

// Says whether these lines may be cut without asking (rule 17). Any other could be verse.
fn is_routine(edge: [Line], envelope: Envelope) -> Bool {
  edge.all(line => {
    text = line.text()
    greetings.says_only_whom_it_greets(text, envelope)
      or greetings.ending(line, envelope) is :phone_line | :signed_name | :sign_off
      or greetings.is_class(text)
      or mentions(text, ["poem"])
  })
}

// With no other sign of a letter, a note that isn't a sentence may be a line about poetry.
fn is_lone_note(edge: [Line], other_edge: [Line]) -> Bool {
  other_edge.is_empty()
    and edge is [line]
    and greetings.is_note(line.text())
    and not ends_sentence(line.text())
}

// With no other sign of a letter, "Dear Mr. President," may be the poem's own first line.
fn may_be_letter_poem(division: Division, envelope: Envelope) -> Bool {
  division.letter.closing.is_empty()
    and not division.is_ended_by_position
    and division.letter.opening is [line]
    and greetings.greets_no_recipient(line.text(), envelope)
}
