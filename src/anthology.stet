// Makes the anthology's files from the messages. It uses no ports.
import ./booklet { Paper }
import ./index
import ./mail { Message }
import ./phrases
import ./revisions
import ./submissions
import ./words

pub data Document { name: Text, text: Text }

pub data Anthology { documents: List<Document>, summary: Text, damaged_count: Size }

pub fn compile(messages: [Message], title: Str, paper: Paper) -> Anthology {
  sent = List.filled_by(messages.size, at => submissions.from_message(at + 1, messages[at]))
  selection = revisions.select(sent)
  poems =
    selection.poems.sorted_by(poem => (phrases.key(poem.poet), phrases.key(poem.shown_title())))
  book = booklet.lay_out(words.one_line(title), poems, paper)

  Anthology {
    documents: [
      Document { name: "booklet.txt", text: book.text(paper) },
      Document { name: "index.txt", text: index.text(poems, book.first_pages, paper.width) },
    ],
    summary: "Printed {poems.size.with_noun("poem", "poems")} on {book.pages.size.with_noun("page", "pages")}.",
    damaged_count: messages.count(message => message.damage is not none),
  }
}
