// Makes the anthology's files from the messages. It uses no ports.
import ./booklet { Paper }
import ./index
import ./mail { Message }
import ./phrases
import ./revisions
import ./set_aside
import ./slips
import ./submissions { Submission }
import ./words

pub data Document { name: Text, text: Text }

pub data Anthology { documents: List<Document>, summary: Text, damaged_count: Size }

pub fn compile(messages: [Message], teachers: [Text], title: Str, paper: Paper) -> Anthology {
  var sent = List<Submission>(), damaged_count = 0
  for at, message in messages {
    invariant revisions.have_own_numbers(sent) and every each in sent { each.number <= at }

    if teachers.any(address => address.lower_ascii() == message.address.lower_ascii()) { continue }
    sent.push(submissions.from_message(at + 1, message))
    if message.damage is not none { damaged_count += 1 }
  }

  selection = revisions.select(sent)
  for edit each in sent {
    if selection.remarks.has(each.number) { each.set_poem_aside() }
  }

  poems =
    selection.poems.sorted_by(poem => (phrases.key(poem.poet), phrases.key(poem.shown_title())))
  book = booklet.lay_out(words.one_line(title), poems, paper)

  poem_count = poems.size.with_noun("poem", "poems")
  page_count = book.pages.size.with_noun("page", "pages")
  slip_count = poems.count(poem => slips.is_needed(poem)).with_noun("proof slip", "proof slips")
  empty_count = sent.count(each => each.lines.is_empty())
  var summary = "Printed {poem_count} on {page_count}, with {slip_count}."
  if empty_count > 0 {
    summary += " No poem was taken from {empty_count.with_noun("message", "messages")}: see set-aside.txt."
  }

  Anthology {
    documents: [
      Document { name: "booklet.txt", text: book.text(paper) },
      Document { name: "index.txt", text: index.text(poems, book.first_pages, paper.width) },
      Document { name: "slips.txt", text: slips.text(poems, book.first_pages, paper.width) },
      Document { name: "set-aside.txt", text: set_aside.text(sent, selection.replaced) },
    ],
    summary,
    damaged_count,
  }
}
