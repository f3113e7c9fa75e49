// Says what became of each student's message, in a form that can be filled in as answers.
import ./envelopes
import ./revisions { Replaced }
import ./submissions { Submission }

// `first_pages` has the page on which each of the `poems` starts.
pub fn text(
  sent: [Submission],
  poems: [Submission],
  first_pages: [Size],
  replaced: [Replaced],
) -> Text {
  require poems.size == first_pages.size

  var outcomes = Map<Size, Text>()
  for at, poem in poems { outcomes[poem.number] = "on page {first_pages[at]}" }
  for draft in replaced {
    outcomes[draft.submission.number] = "replaced by message {draft.by_message}"
  }

  sent.map(each => entry(each, outcomes.get(each.number) else "no poem")).join("\n")
}

fn entry(sent: Submission, outcome: Str) -> Text {
  subject = if sent.subject.is_empty() { "No subject" } else { "“{sent.subject}”" }
  "message {sent.number} {envelopes.shown_address(sent.sender)}\n# {subject}: {outcome}\n"
}
