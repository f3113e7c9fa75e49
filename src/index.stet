// Lists the poems by poet, by title and by first line.
import unicode
import ./booklet { underlined }
import ./folding { Width, continuation_mark }
import ./phrases
import ./submissions { Submission }

// `first_pages` has the page on which each poem starts.
pub fn text(poems: [Submission], first_pages: [Size], width: Width) -> Text {
  require poems.size == first_pages.size

  [
    section(
      "Index of poets",
      poems.map(poem => "{poem.poet}: {poem.shown_title()}"),
      first_pages,
      width,
    ),
    section(
      "Index of titles",
      poems.map(poem => "{poem.shown_title()} ({poem.poet})"),
      first_pages,
      width,
    ),
    section("Index of first lines", poems.map(poem => poem.lines[0].text()), first_pages, width),
  ].join("\n")
}

fn section(heading: Str, labels: [Text], first_pages: [Size], width: Width) -> Text {
  entries =
    List.filled_by(labels.size, at => (phrases.key(labels[at]), first_pages[at], labels[at]))
  var rows = underlined(heading, width)
  for (_, page, label) in entries.sorted() { rows.append(entry_rows(label, page, width)) }
  rows.join("\n") + "\n"
}

const fewest_dots = 2

// Dots lead from the end of the label to the page number, which gets its own row if it needs one.
fn entry_rows(label: Str, page: Size, width: Width) -> List<Text> {
  var rows = folding.rows(label, 0, width)
  number = " {page}"
  if unicode.display_width("{rows[rows.size - 1]} {number}") + fewest_dots > width {
    rows.push(continuation_mark.trim())
  }

  edit last = rows[rows.size - 1]
  last += " " + ".".repeat(width - unicode.display_width("{last} {number}")) + number
  rows
}
