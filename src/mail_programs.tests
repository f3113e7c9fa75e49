// Models of what mail programs do to a poem, for testing that it's undone.
import ./mail { Message, Plain }
import ./samples { html }

// A row of what the student typed. A blank one has no text.
pub data Typed { indent: Size = 0, text: Text = "" }

// `is_exact` says whether what the program sends is always enough to recover the poem.
pub table Program | is_exact: Bool {
  gmail           | true
  outlook         | true
  apple_mail      | true
  flowed          | true
  hard_wrapped    | false
  double_spaced   | false
}

pub fn send(program: Program, rows: [Typed]) -> Message {
  match program {
    :gmail => Message {
      plain: Plain { text: wrapped(rows, 76, "\n", "\n") },
      formatted: html(divs(rows)),
    }
    :outlook => Message {
      plain: Plain { text: wrapped(rows, 74, "\n", "\n\n") },
      formatted: html(paragraphs(rows)),
    }
    :apple_mail => Message { formatted: html(divs(rows)) }
    :flowed => {
      stuffed =
        rows.map(row => if row.indent > 0 { Typed { ..row, indent: row.indent + 1 } } else { row })
      Message { plain: Plain { text: wrapped(stuffed, 72, " \r\n", "\r\n"), is_flowed: true } }
    }
    :hard_wrapped => Message { plain: Plain { text: wrapped(rows, 72, "\n", "\n") } }
    :double_spaced => Message { plain: Plain { text: wrapped(rows, 9999, "\n", "\n\n") } }
  }
}

fn wrapped(rows: [Typed], margin: Int, soft_break: Str, hard_break: Str) -> Text {
  var text = ""
  for row in rows {
    var used = row.indent
    text.add(" ".repeat(row.indent))
    for at, word in row.text.words().list() {
      if at > 0 and used + 1 + word.char_count() > margin {
        text.add(soft_break)
        used = 0
      } else if at > 0 {
        text.add(" ")
        used += 1
      }

      text.add(word)
      used += word.char_count()
    }

    text.add(hard_break)
  }

  text
}

fn divs(rows: [Typed]) -> Text {
  rows
    .map(row => {
      indent = "&nbsp; ".repeat(row.indent / 2) + "&nbsp;".repeat(row.indent % 2)
      if row.text.is_empty() { "<div><br></div>" } else { "<div>{indent}{row.text}</div>" }
    })
    .join("")
}

// Outlook also breaks the lines of its HTML source wherever it likes.
fn paragraphs(rows: [Typed]) -> Text {
  rows
    .map(row => {
      text = if row.text.is_empty() { "&nbsp;" } else { row.text.replace(", ", ",\r\n") }
      "<p class='MsoNormal'>{"&nbsp;".repeat(row.indent)}{text}<o:p></o:p></p>\r\n"
    })
    .join("")
}
