// Lays the poems out as a booklet: a cover, and then each poem from the top of a new page.
import unicode
import ./folding { Width, continuation_mark, margin }
import ./pages { Ending, Page }
import ./submissions { Submission }

// The shortest page has room for a heading, a short stanza and the footer.
pub type Height = Int where 10 <= it <= 1000
pub data Paper { width: Width, height: Height }

// A blank row, and one for the page number.
const footer_rows = 2

// `first_pages` has the number of the page on which each poem starts. The cover is page 1.
pub data Booklet { pages: List<Page>, first_pages: List<Size> }

pub fn lay_out(title: Str, poems: [Submission], paper: Paper) -> Booklet {
  bind(cover(title, poems.size, paper), poems.map(poem => poem_pages(poem, paper)))
}

fn bind(take front: List<Page>, sections: [List<Page>]) -> Booklet {
  claim result.first_pages.size == sections.size
  claim every at in 0..sections.size {
    holds_from_page(result.pages, result.first_pages[at], sections[at])
  }

  var booklet = Booklet { pages: front, first_pages: [] }
  for section in sections {
    booklet.first_pages.push(booklet.pages.size + 1)
    booklet.pages.extend(section)
  }

  booklet
}

spec fn holds_from_page(all: [Page], number: Int, section: [Page]) -> Bool {
  1 <= number <= all.size - section.size + 1
    and all[number - 1..number - 1 + section.size] == section
}

fn cover(title: Str, poem_count: Size, paper: Paper) -> List<Page> {
  top: List<Text> = List.filled(paper.height / 5, "") + underlined(title, paper.width)
  count = folding.rows(poem_count.with_noun("poem", "poems"), 0, paper.width)
  legend = ["A row that starts with {continuation_mark.trim()}", "continues the line above it."]
  pages.paginate([top + count, legend.map(row => margin + row)], paper.height - footer_rows)
}

fn poem_pages(poem: Submission, paper: Paper) -> List<Page> {
  heading =
    underlined(poem.shown_title(), paper.width) + folding.rows("by {poem.poet}", 0, paper.width)
  var blocks: List<List<Text>> = [heading]
  for at, line in poem.lines {
    if at == 0 or line.follows_gap() { blocks.push([]) }
    blocks[blocks.size - 1].append(folding.rows(line.text(), line.indent(), paper.width))
  }

  pages.paginate(blocks, paper.height - footer_rows)
}

pub fn underlined(title: Str, width: Width) -> List<Text> {
  rule = "─".repeat(min(unicode.display_width(title), width - margin.size))
  folding.rows(title, 0, width) + [margin + rule]
}

// The foot of a page hides a stanza gap, so the footer says whether there's one there.
table footer_note(ending: Ending) -> Str {
  :mid_block      => "(stanza continues)"
  :between_blocks => "(new stanza follows)"
  :finished       => ""
}

// Every page has the same number of rows, and a form feed comes between pages.
pub fn Booklet.text(self, paper: Paper) -> Text {
  var text = ""
  for at, page in @pages {
    if at > 0 { text.push('\x0c') }
    for row in page.rows { text.add("{row}\n") }
    text.add("\n".repeat(paper.height - 1 - page.rows.size))
    note = margin + footer_note(page.ending)
    text.add(note + "{at + 1}\n".pad_start(paper.width + 1 - note.size))
  }

  text
}
