import ./mail { Message, Plain }
import ./words

const paper = Paper { width: 30, height: 10 }

fn poem(subject: Str, text: Str) -> Submission {
  submissions.from_message(1, Message { name: "Ana Ruiz", subject, plain: Plain { text } })
}

test "a booklet has a cover, headings, footers and page numbers" {
  poems = [
    poem("Rain", "on tin\n  all night\n\nthe river goes on and on under the bridge\nto the sea"),
    poem("Sun", "a\nb\nc\nd\ne\nf\ng\nh\ni"),
  ]
  book = lay_out("Our Year", poems, paper)
  expect book.first_pages == [2, 4]
  expect book.text(paper).split('\x0c').list() == [
    "\n\n  Our Year\n  ────────\n  2 poems\n\n  A row that starts with ↳\n  continues the line above it.\n\n{" ".repeat(29)}1\n",
    "  Rain\n  ────\n  by Ana Ruiz\n\n  on tin\n    all night\n\n\n\n  (new stanza follows)       2\n",
    "  the river goes on and on\n↳     under the bridge\n  to the sea\n\n\n\n\n\n\n{" ".repeat(29)}3\n",
    "  Sun\n  ───\n  by Ana Ruiz\n\n  a\n  b\n  c\n  d\n\n  (stanza continues)         4\n",
    "  e\n  f\n  g\n  h\n  i\n\n\n\n\n{" ".repeat(29)}5\n",
  ]
}

test "every page has the paper's size" (title: Text, subject: Text, text: Text) {
  found = [poem(subject, text)].filter(each => not each.lines.is_empty())
  for page in lay_out(words.one_line(title), found, paper).text(paper).split('\x0c') {
    expect page.lines().size == paper.height
    expect page.lines().all(row => unicode.display_width(row) <= paper.width)
  }
}
