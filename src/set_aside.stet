// Lists what each message held that isn't in the booklet, so that nothing vanishes unseen.
import ./lines
import ./revisions { Replaced }
import ./submissions { Aside, Submission }
import ./words

pub fn text(sent: [Submission], replaced: [Replaced]) -> Text {
  successors = Map.of(replaced, each => (each.submission.number, each.by_message))
  entries = sent.filter_map(each => entry(each, successors.get(each.number)))
  if entries.is_empty() { "Nothing was set aside.\n" } else { entries.join("\n") }
}

fn entry(sent: Submission, successor: Size?) -> Text? {
  var asides = sent.asides
  if successor is some(number) {
    poem = words.as_text(lines.join(sent.lines))
    asides.push(Aside {
      label: "“{sent.shown_title()}”, which message {number} replaced",
      text: poem,
    })
  }

  if asides.is_empty() and not sent.lines.is_empty() { return none }
  var listed =
    "Message {sent.number}, from {sent.poet} <{sent.address}>: {sent.subject}".trim_end() + "\n"
  if sent.lines.is_empty() { listed.add("  No poem was taken from this message.\n") }
  for aside in asides {
    listed.add("  {aside.label}:\n")
    for row in aside.text.lines() { listed.add("    | {row}".trim_end() + "\n") }
  }

  listed
}
