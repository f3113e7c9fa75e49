// Lays the poems out as a booklet: a cover, and then each poem from the top of a new page.
import unicode
import ./folding { Width, all_fit, continuation_mark, margin, read_back }
import ./lines { Line, words_of }
import ./pages { Ending, Page, filled, is_on_one_page, joined, rows_of }
import ./submissions { Submission }
import ./text_facts { ink, written }
import ./words { wording }

// The shortest page has room for a heading, a short stanza and the footer.
pub type Height = Int where 10 <= it <= 1000
pub data Paper { width: Width, height: Height, has_heads: Bool = false }

// A blank row, and one for the page number.
const footer_rows = 2

// `first_pages` has the number of the page on which each poem starts. The cover is page 1.
pub data Booklet { pages: List<Page>, first_pages: List<Size> }

pub fn lay_out(title: Str, poems: [Submission], paper: Paper) -> Booklet {
  claim result.first_pages.size == poems.size
  claim every at, poem in poems {
    holds_from_page(result.pages, result.first_pages[at], poem_pages(poem, paper))
  }

  // Nothing else is printed, and no row is too wide.
  claim every page in result.pages {
    cover(title, poems.size, paper).has(page)
      or any poem in poems { poem_pages(poem, paper).has(page) }
  }

  claim every page in result.pages {
    all_fit(page.head, paper.width) and all_fit(page.rows, paper.width)
  }

  // The poems are in the order that they were given in.
  claim every at in 1..poems.size {
    result.first_pages[at] == result.first_pages[at - 1] + poem_pages(poems[at - 1], paper).size
  }

  bind(cover(title, poems.size, paper), poems.map(poem => poem_pages(poem, paper)))
}

fn bind(take front: List<Page>, sections: [List<Page>]) -> Booklet {
  claim result.first_pages.size == sections.size
  claim every at in 0..sections.size {
    holds_from_page(result.pages, result.first_pages[at], sections[at])
  }

  claim every at in 1..sections.size {
    result.first_pages[at] == result.first_pages[at - 1] + sections[at - 1].size
  }

  claim result.pages == old front + sections.flat_map(section => section)

  var booklet = Booklet { pages: front, first_pages: [] }
  for section in sections {
    booklet.first_pages.push(booklet.pages.size + 1)
    booklet.pages.extend(section)
  }

  booklet
}

spec fn holds_from_page(all: [Page], number: Int, section: [Page]) -> Bool {
  1 <= number <= all.size - section.size + 1
    and all[number - 1..number - 1 + section.size] == section
}

fn cover(title: Str, poem_count: Size, paper: Paper) -> List<Page> {
  claim all_fit(rows_of(result), paper.width)
  claim every page in result { page.head.size == 0 }

  top: List<Text> = List.filled(paper.height / 5, "") + underlined(title, paper.width)
  count = folding.rows(poem_count.with_noun("poem", "poems"), 0, paper.width)
  legend = folding.rows("A row that starts with {continuation_mark.trim()}", 0, paper.width)
    + folding.rows("continues the line above it.", 0, paper.width)
  blocks = [top + count, legend]
  prove all_fit(joined(blocks), paper.width)
  found = pages.paginate(blocks, paper.height - footer_rows)
  proof blank_rows_change_nothing(rows_of(found), joined(blocks), paper.width)
  found
}

pub fn poem_pages(poem: Submission, paper: Paper) -> List<Page> {
  // The pages have the heading, and then exactly the characters of the poem's words, in order.
  claim read_back(rows_of(result))
    == read_back(heading(poem, paper.width)) + wording(words_of(poem.lines))
  claim result.size > 0 and result[0].rows[0] == heading(poem, paper.width)[0]

  // A running head names this poem, and is only on its later pages, if heads were asked for.
  claim every at, page in result {
    page.head.size == 0 or (paper.has_heads and at > 0 and names(page.head, poem))
  }

  claim every page in result { all_fit(page.head, paper.width) }

  // Heads or none, the rows below them are the same, apart from blank ones.
  claim filled(rows_of(result)) == filled(
    heading(poem, paper.width)
      + lines.stanzas(poem.lines).flat_map(stanza => stanza_rows(stanza, paper.width))
  )

  // A stanza that fits above the footer is whole on one page.
  claim every stanza in lines.stanzas(poem.lines) {
    if stanza_rows(stanza, paper.width).size <= paper.height - 2 {
      is_on_one_page(result, stanza_rows(stanza, paper.width))
    }
  }

  // The blocks are the heading and the whole stanzas, so the claims on `paginate` hold of those.
  claim any blocks: List<List<Text>> {
    blocks.size == lines.stanzas(poem.lines).size + 1
      and blocks[0] == heading(poem, paper.width)
      and (every at, stanza in lines.stanzas(poem.lines) {
        blocks[at + 1] == stanza_rows(stanza, paper.width)
      })
      and result == pages.paginate(blocks, paper.height - 2, running_head(poem, paper))
  }

  claim all_fit(rows_of(result), paper.width)
  claim every page in result { page.head.size + page.rows.size <= paper.height - 2 }

  stanzas = lines.stanzas(poem.lines)
  var blocks: List<List<Text>> = [heading(poem, paper.width)]
  spec top = blocks[0]
  for at, stanza in stanzas {
    invariant blocks.size == at + 1 and blocks[0] == top
    invariant every done in 0..at { blocks[done + 1] == stanza_rows(stanzas[done], paper.width) }
    invariant read_back(joined(blocks))
      == read_back(top) + wording(words_of(stanzas[..at].flat_map(each => each)))
    invariant joined(blocks) == top + stanzas[..at].flat_map(each => stanza_rows(each, paper.width))

    blocks.push(stanza_rows(stanza, paper.width))
  }

  found = pages.paginate(blocks, paper.height - footer_rows, running_head(poem, paper))
  proof blank_rows_change_nothing(rows_of(found), joined(blocks), paper.width)
  found
}

proof fn blank_rows_change_nothing(first: [Text], second: [Text], width: Int) {
  require filled(first) == filled(second)
  claim read_back(first) == read_back(second)
  claim if all_fit(second, width) { all_fit(first, width) }
}

fn heading(poem: Submission, width: Width) -> List<Text> {
  claim read_back(result).starts_with(ink(poem.shown_title()))
  claim read_back(result).ends_with("by" + ink(poem.poet))
  claim result.size > 0 and all_fit(result, width)

  underlined(poem.shown_title(), width) + folding.rows("by {poem.poet}", 0, width)
}

spec fn names(head: [Text], poem: Submission) -> Bool {
  read_back(head) == ink(poem.shown_title()) + ",by" + ink(poem.poet) + "(continued)"
}

fn running_head(poem: Submission, paper: Paper) -> List<Text> {
  claim if paper.has_heads { names(result, poem) } else { result.size == 0 }
  claim all_fit(result, paper.width)

  if not paper.has_heads { return [] }
  folding.rows("{poem.shown_title()}, by {poem.poet} (continued)", 0, paper.width)
}

pub fn stanza_rows(stanza: [Line], width: Width) -> List<Text> {
  claim read_back(result) == wording(words_of(stanza))
  claim all_fit(result, width)

  // Each line is folded by itself, with the indent that it was recovered with.
  claim result == stanza.flat_map(line => folding.rows(line.text(), line.words[0].spaces, width))

  // There's one row without the continuation mark for each of the poet's lines.
  claim result.count(row => not row.starts_with(continuation_mark)) == stanza.size

  var rows = List<Text>()
  for at, line in stanza {
    // The claims hold of the lines so far.
    invariant read_back(rows) == wording(words_of(stanza[..at]))
    invariant all_fit(rows, width)
    invariant rows.count(row => not row.starts_with(continuation_mark)) == at

    folded = folding.rows(line.text(), line.indent(), width)
    prove folded.count(row => not row.starts_with(continuation_mark)) == 1
    rows.append(folded)
  }

  rows
}

pub fn underlined(title: Str, width: Width) -> List<Text> {
  claim read_back(result).starts_with(ink(title))
  claim result.size > 0 and all_fit(result, width)

  rule = "─".repeat(min(unicode.display_width(title), width - margin.size))
  folding.rows(title, 0, width) + folding.rows(rule, 0, width)
}

// The foot of a page hides a stanza gap, so the footer says whether there's one there.
table footer_note(ending: Ending) -> Str {
  :mid_block      => "(stanza continues)"
  :between_blocks => "(new stanza follows)"
  :finished       => ""
}

// Every page has the same number of rows, and a form feed comes between pages.
pub fn Booklet.text(self, paper: Paper) -> Text {
  claim result
    == range_list(0, @pages.size).map(at => sheet(@pages[at], at + 1, paper)).join("\x0c")
  claim has_pages(result, @pages, 1, paper)

  sheets = List.filled_by(@pages.size, at => page_text(@pages[at], at + 1, paper))
  prove sheets == range_list(0, @pages.size).map(at => sheet(@pages[at], at + 1, paper))
  sheets.join("\x0c")
}

// Says whether the text has each of these pages, and numbers them from `first`.
pub spec fn has_pages(text: [u8], section: [Page], first: Int, paper: Paper) -> Bool {
  every at, page in section { text.contains(sheet(page, first + at, paper)) }
}

// In the text, nothing comes between the rows of a stanza that fits on a page.
pub proof fn stanzas_are_unbroken(text: [u8], poem: Submission, first: Int, paper: Paper) {
  require has_pages(text, poem_pages(poem, paper), first, paper)
  claim every stanza in lines.stanzas(poem.lines) {
    if stanza_rows(stanza, paper.width).size <= paper.height - 2 {
      text.contains(written(stanza_rows(stanza, paper.width)))
    }
  } by {
    block_is_unbroken(text, poem_pages(poem, paper), first, paper, stanza_rows(stanza, paper.width))
  }
}

proof fn block_is_unbroken(text: [u8], section: [Page], first: Int, paper: Paper, block: [Text]) {
  require has_pages(text, section, first, paper), is_on_one_page(section, block)
  claim text.contains(written(block))

  if range_list(0, section.size).first_where(at => is_on_one_page([section[at]], block))
      is some(at) {
    page = section[at]
    top = range_list(0, page.rows.size).first_where(row => pages.holds_at(page.rows, row, block))
      else return
    text_facts.written_has_runs(page.rows, top, top + block.size)
  }
}

// A page's head and rows, then blank ones, and then the footer, which ends with the page's number.
pub spec fn sheet(page: Page, number: Int, paper: Paper) -> [u8] {
  note = margin + footer_note(page.ending)
  written(page.head)
    + written(page.rows)
    + "\n".repeat(paper.height - 1 - page.head.size - page.rows.size)
    + note
    + (signed_decimal(number) + "\n").pad_start(paper.width + 1 - note.size, ' ')
}

fn page_text(page: Page, number: Size, paper: Paper) -> Text {
  claim result == sheet(page, number, paper)

  note = margin + footer_note(page.ending)
  folding.as_text(page.head)
    + folding.as_text(page.rows)
    + "\n".repeat(paper.height - 1 - page.head.size - page.rows.size)
    + note
    + "{number}\n".pad_start(paper.width + 1 - note.size)
}
