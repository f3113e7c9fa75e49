import ./doubts { Query }
import ./ends
import ./mail { Plain }
import ./plain
import ./words

const envelope = Envelope { poet: "Ana Ruiz", recipients: "Dana Lee", title: "Rain" }
const verses = "on the tin roof\nall night"

// Returns the poem, and the queries that the phrases at its ends raise.
fn found(text: Str) -> (Text, List<Query>) {
  all = lines.split(plain.read(Plain { text }))
  letter = split(all, envelope)
  var queries = List<Query>()
  if ends.is_greeting_unclear(letter, envelope) { queries.push(:start_unclear) }
  if ends.is_sign_off_unclear(letter, envelope) { queries.push(:end_unclear) }
  (words.as_text(lines.join(letter.poem)), queries)
}

test "greetings and notes are set aside" {
  opening = each(
    "Dear Ms. Lee,",
    "hi",
    "Hello Dana!",
    "Mrs. Okafor,",
    "Good morning, Ms. Van Dyke and class!",
    "Good morning,\nHere’s my poem. Sorry it's late!",
    "Ana Ruiz\nMs. Lee\nPeriod 3",
  )
  expect found("{opening}\n\n{verses}") == (verses, [])
}

test "sign-offs are set aside" {
  closing = each(
    "Thanks,\nAna",
    "Thank you!\n\nAna R.\nPeriod 3",
    "— Ana Ruiz",
    "from ana",
    "Hope you like my poem!\nThank you, Ms. Lee",
    "Sent from my iPhone",
  )
  expect found("{verses}\n\n{closing}") == (verses, [])
}

test "a letter to the teacher may be signed with a nickname, or with no name" {
  expect found("Hi Ms. Lee,\n\n{verses}\n\nBest,\nAnnie") == (verses, [:end_unclear])
  expect found("Hi Ms. Lee,\n\n{verses}\n\nThanks!") == (verses, [])
}

test "a greeting or a sign-off that says anything more is set aside, and queried" {
  closing = each("--\nAna", "Hope you like it!\nAna\n\nP.S. I'm away on Friday.")
  expect found("Hi Ms Lee, I wrote this on the bus\n\n{verses}") == (verses, [:start_unclear])
  expect found("{verses}\n\n{closing}") == (verses, [:end_unclear])
}

test "a poem that's written as a letter is left whole" {
  poem = each(
    "Dear Moon,\n\n{verses}",
    "Hello darkness\n{verses}\nlove",
    "Miss you,\n{verses}\n\nP.S. the plums are gone",
    "here is my poem\n{verses}\nAna",
    "{verses}\n\nSent from my heart",
  )
  expect found(poem) == (poem, [])
}

test "a sign-off that may be the poem's own is kept, and queried" {
  poem = each("Dear Moon,\n\n{verses}\n\nSincerely,\nThe Sea", "Hello darkness\n{verses}\n\nlove")
  expect found(poem) == (poem, [:end_unclear])
}

test "a note that may be a line of the poem is queried" {
  expect found("this is my poem\n\n{verses}") == (verses, [:start_unclear])
  expect found("{verses}\n\nplease, let this poem end") == (verses, [:end_unclear])
}

test "sentences between a greeting and the title are set aside, and queried" {
  expect found("Hi Ms. Lee,\n\nI worked hard on it.\n\nRain\n\n{verses}")
    == ("Rain\n\n{verses}", [:start_unclear])
}

test "an edge that isn't clear is queried" {
  expect found("Hi Ms. Lee,\n{verses}\nThanks,\nAna") == (verses, [:start_unclear, :end_unclear])
  expect found("Here is my poem:\n{verses}") == (verses, [])
  expect found("Hi,\n\nI worked hard on it.\n\n{verses}")
    == ("I worked hard on it.\n\n{verses}", [:start_unclear])
}

test "a message may have no poem" {
  expect found("Hi Ms. Lee,\n\nIs the poem due on Friday?\n\nAna").0 == ""
  expect found("") == ("", [])
}
