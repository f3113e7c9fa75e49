// Lists the poems by poet, by title and by first line.
import unicode
import ./booklet { underlined }
import ./folding { Width, continuation_mark, read_back }
import ./phrases
import ./submissions { Submission }
import ./text_facts { ink, written }
import ./words { wording }

// `first_pages` has the page on which each poem starts.
pub fn text(poems: [Submission], first_pages: [Size], width: Width) -> Text {
  require poems.size == first_pages.size
  claim every at, poem in poems { lists(result, poem, first_pages[at]) }

  poets = section(
    "Index of poets",
    poems.map(poem => "{poem.poet}: {poem.shown_title()}"),
    first_pages,
    width,
  )
  titles = section(
    "Index of titles",
    poems.map(poem => "{poem.shown_title()} ({poem.poet})"),
    first_pages,
    width,
  )
  first_lines =
    section("Index of first lines", poems.map(poem => poem.lines[0].text()), first_pages, width)
  index = "{poets}\n{titles}\n{first_lines}"
  prove index.contains(poets) and index.contains(titles) and index.contains(first_lines)
  index
}

// Says whether the index gives this page for the poem's poet, its title and its first line.
pub spec fn lists(index: [u8], poem: Submission, page: Int) -> Bool {
  has_entry(index, ink(poem.poet + ": " + poem.shown_title()), page)
    and has_entry(index, ink(poem.shown_title() + " (" + poem.poet + ")"), page)
    and poem.lines.size > 0
    and has_entry(index, wording(poem.lines[0].words), page)
}

spec fn has_entry(index: [u8], label: [u8], page: Int) -> Bool {
  any rows: List<Text> {
    is_entry(rows, label, page) and index.contains(written(rows))
  }
}

spec fn is_entry(rows: [Text], label: [u8], page: Int) -> Bool {
  read_back(rows).starts_with(label)
    and rows.size > 0
    and rows[rows.size - 1].ends_with(" " + signed_decimal(page))
}

fn section(heading: Str, labels: [Text], first_pages: [Size], width: Width) -> Text {
  require labels.size == first_pages.size
  claim every at, label in labels { has_entry(result, ink(label), first_pages[at]) }

  entries =
    List.filled_by(labels.size, at => (phrases.key(labels[at]), first_pages[at], labels[at]))
  sorted = entries.sorted()
  var listed = folding.as_text(underlined(heading, width))
  for at, entry in sorted {
    invariant every done in 0..at { has_entry(listed, ink(sorted[done].2), sorted[done].1) }

    rows = entry_rows(entry.2, entry.1, width)
    spec above = listed
    listed.add(folding.as_text(rows))
    proof text_facts.sum_has_parts(above, written(rows))
  }

  listed
}

const fewest_dots = 2

// Dots lead from the end of the label to the page number, which gets its own row if it needs one.
fn entry_rows(label: Str, page: Size, width: Width) -> List<Text> {
  claim is_entry(result, ink(label), page)

  var rows = folding.rows(label, 0, width)
  number = " {page}"
  has_room = unicode.display_width("{rows[rows.size - 1]} {number}") + fewest_dots <= width
  last: Text = if has_room { rows[rows.size - 1] } else { continuation_mark.trim() }
  leader = " " + ".".repeat(width - unicode.display_width("{last} {number}")) + number
  proof folding.extends_last_row(rows, leader)
  if has_room { _ = rows.pop() }
  rows.push(last + leader)
  rows
}
