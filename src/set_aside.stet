// Lists what each message held that isn't in the booklet, so that nothing vanishes unseen.
import ./folding
import ./lines { words_of }
import ./revisions { Replaced }
import ./submissions { Submission }
import ./text_facts { ink, written }
import ./words { wording }

// Each row of a student's text begins with this.
const bar = "    |"

// Says whether the file has a run of rows that quote exactly these characters.
pub spec fn quotes(file: [u8], characters: [u8]) -> Bool {
  any rows: List<Text> {
    unquoted(rows) == characters and file.contains(written(rows))
  }
}

spec fn unquoted(rows: [Text]) -> [u8] {
  rows.flat_map(row => if row.starts_with(bar) { ink(row.bytes[bar.size..]) } else { "" })
}

pub proof fn quotes_empty_text(file: [u8]) { claim quotes(file, "") }

pub fn text(sent: [Submission], replaced: [Replaced]) -> Text {
  claim every each in sent {
    every aside in each.asides { quotes(result, ink(aside.text)) }
  }

  claim every each in sent {
    if any old_draft in replaced { old_draft.submission.number == each.number } {
      quotes(result, wording(words_of(each.lines)))
    }
  }

  claim every each in sent {
    result.contains(each.subject)
      or (is_titled_by_subject(each)
        and every old_draft in replaced { old_draft.submission.number != each.number })
  }

  successors = Map.of(replaced, each => (each.submission.number, each.by_message))
  var entries = List<Text>()
  for at, each in sent {
    invariant every done in 0..at {
      every aside in sent[done].asides {
        any listed in entries { quotes(listed, ink(aside.text)) }
      }
    }

    invariant every done in 0..at {
      if successors.has(sent[done].number) {
        any listed in entries { quotes(listed, wording(words_of(sent[done].lines))) }
      }
    }

    invariant every done in 0..at {
      sent[done].subject.size == 0
        or (any listed in entries { listed.contains(sent[done].subject) })
        or (is_titled_by_subject(sent[done]) and not successors.has(sent[done].number))
    }

    if entry(each, successors.get(each.number)) is some(listed) { entries.push(listed) }
  }

  if entries.is_empty() { "Nothing was set aside.\n" } else { entries.join("\n") }
}

pub fn is_titled_by_subject(sent: Submission) -> Bool {
  not sent.lines.is_empty() and sent.title == sent.subject
}

// Some of a message's text, under a label.
type Section { label: Text, text: Text }

fn entry(sent: Submission, successor: Size?) -> Text? {
  claim every aside in sent.asides { result is some(listed) and quotes(listed, ink(aside.text)) }
  claim if successor is not none {
    result is some(listed) and quotes(listed, wording(words_of(sent.lines)))
  }

  claim match result {
    some(listed) => listed.contains(sent.subject)
    none => successor is none and (sent.subject.size == 0 or is_titled_by_subject(sent))
  }

  var sections = sent.asides.map(aside => Section { label: aside.kind.label, text: aside.text })
  if successor is some(number) {
    poem = words.as_text(lines.join(sent.lines))
    sections.push(Section {
      label: "“{sent.shown_title()}”, which message {number} replaced",
      text: poem,
    })
  }

  is_body_printed = sections.is_empty() and not sent.lines.is_empty()
  if is_body_printed and (sent.subject.is_empty() or is_titled_by_subject(sent)) { return none }

  var listed = "Message {sent.number}, from {sent.poet} <{sent.sender}>:"
  if not sent.subject.is_empty() { listed.add(" " + sent.subject) }
  listed.add("\n")
  if is_body_printed { listed.add("  The subject isn't printed as it was sent.\n") }
  if sent.lines.is_empty() { listed.add("  No poem was taken from this message.\n") }
  for section in sections {
    invariant listed.contains(sent.subject)

    listed.add("  {section.label}:\n")
    spec labeled = listed
    rows = quoted(section.text)
    listed.add(folding.as_text(rows))
    proof text_facts.sum_has_parts(labeled, written(rows))
  }

  listed
}

fn quoted(content: Str) -> List<Text> {
  claim unquoted(result) == ink(content)

  parts: List<Text> = content.split('\n').map(part => copy part)
  rows = parts.map(part => quoted_row(part))

  proof flat_map_same(
    rows,
    row => if row.starts_with(bar) { ink(row.bytes[bar.size..]) } else { "" },
    parts,
    part => ink(part),
  )
  proof parts_rejoin(content, parts, "\n")
  proof text_facts.ink_of_pieces(parts, "\n")
  rows
}

fn quoted_row(row: Str) -> Text {
  claim result.starts_with(bar) and ink(result.bytes[bar.size..]) == ink(row)

  spaced = " {row}"
  proof text_facts.trimming_keeps_ink(spaced)
  bar + spaced.trim_end()
}
