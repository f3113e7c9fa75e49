// How poems are laid out on pages, and found from the index.
import /src/booklet { Paper }
import /src/mail { Message }
import /src/printing { printed }
import /src/samples { from_ana }
import ./typed_poems { Verse, in_a_letter, typed_poem }

test "on small pages, no word is altered, and the index has each poem's page" (
  poems: List<List<Verse>>,
) {
  typed = poems.first_items(5).map(verses => typed_poem(verses.first_items(12)))
  messages = List.filled_by(typed.size, at => {
    Message {
      ..in_a_letter(:gmail, typed[at]),
      name: "Ana {typed.size - at}",
      subject: "Weather {at}",
    }
  })

  made = printed(messages, Paper { width: 30, height: 10 })
  pages = made.booklet.split('\x0c').list()
  entries = made.index.lines()
  for at, rows in typed {
    entry =
      entries.first_where(row => row.starts_with("  Weather {at} ")) else panic("not in the index")
    number = entry.words().last()?.to_int() else panic("no page number")
    expect pages[number - 1].starts_with("  Weather {at}\n")

    var shown = ""
    for page in pages[number - 1..] {
      shown.add(page.lines()[..9].join(" ") + " ")
      if not page.lines()[9].contains("(") { break }
    }

    heading = "Weather {at} ───────── by Ana {typed.size - at}"
    expect shown.words().filter(word => word != "↳").join(" ")
      == "{heading} {rows.map(row => row.text).filter(text => not text.is_empty()).join(" ")}"
  }
}

type StanzaSize = Int where 2 <= it <= 9
type ShortHeight = Int where 10 <= it <= 14
data Stanza { size: StanzaSize, has_wide_line: Bool }
type Stanzas = List<Stanza> where 1 <= it.size <= 6

// A reader's way of putting a poem together again, from the marks and the footers alone.
fn reassembled(sheets: [Str]) -> Text {
  var text = ""
  for sheet in sheets {
    rows = sheet.lines()
    footer = rows[rows.size - 1]
    text.add(rows[..rows.size - 1].join("\n").trim_end() + "\n")
    if footer.contains("(new stanza follows)") { text.add("\n") }
  }

  text.replace("\n↳     ", " ")
}

test "the pages read back as the poem, and split only a stanza that can't fit" (
  stanzas: Stanzas,
  height: ShortHeight,
) {
  typed = List
    .filled_by(stanzas.size, at => {
      wide = if stanzas[at].has_wide_line { " goes on and on under the bridge" } else { "" }
      "s{at} falls\n".repeat(stanzas[at].size - 1) + "s{at} falls{wide}\n"
    })
    .join("\n")
  made = printed([from_ana(1, "Rain", typed)], Paper { width: 30, height })
  booklet_text = made.booklet
  sheets = booklet_text.split('\x0c').list()[1..]
  expected = "Rain\n────\nby Ana Ruiz\n\n{typed}".lines().map(row => "  {row}".trim_end() + "\n")
  expect reassembled(sheets) == expected.join("")

  for at, stanza in stanzas {
    if stanza.size + Int(stanza.has_wide_line) <= height - 2 {
      holding = sheets.filter(sheet => sheet.contains("s{at} "))
      expect holding.size == 1
      expect not stanza.has_wide_line or holding[0].contains("s{at} falls goes on and on\n↳")
    }
  }
}

fn stairs(last_indent: Size) -> Text {
  "down\n{" ".repeat(20)}and down\n{" ".repeat(40)}and down\n{" ".repeat(last_indent)}to the cellar door"
}

test "a line that the page moves to the left is named on a slip" {
  made = printed([from_ana(4, "Stairs", stairs(50))])
  expect made.poems() == [("Stairs", stairs(31))]
  expect made.summary == "Printed 1 poem on 2 pages, with 1 proof slip."
  expect made.slip_text().contains(
    "Line 4: This doesn't fit the page, so its indent was made smaller. ‖ to the cellar door"
  )
}

type Columns = Int where 1 <= it <= 40
type NarrowWidth = Int where 30 <= it <= 45
data Step { indent: Columns, length: Columns }
type Steps = List<Step> where it.size <= 6

test "a slip names exactly the lines that are printed with less than their indent" (
  steps: Steps,
  width: NarrowWidth,
) {
  typed = steps.map(step => "\n{" ".repeat(step.indent)}{"é".repeat(step.length)}").join("")
  made = printed([from_ana(1, "Stairs", "down\nwe go\n{typed}")], Paper { width, height: 100 })

  first_rows = made.poems()[0].1.lines().filter(row => row != "" and not row.starts_with("↳"))
  var moved_count = 0
  for at, step in steps {
    is_moved = not first_rows[at + 2].starts_with(" ".repeat(step.indent))
    expect made.slip_text().contains("Line {at + 3}:") == is_moved
    moved_count += Int(is_moved)
  }

  expect made.summary.ends_with("with 1 proof slip.") == (moved_count > 0)
}
