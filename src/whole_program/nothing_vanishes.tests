// What isn't in the booklet is listed in set-aside.txt.
import /src/booklet { Paper }
import /src/mail { Message, Plain, Token }
import /src/printing { printed }
import /src/samples { from_ana, html, rain }

test "greetings, old drafts and messages with no poem are listed as set aside" {
  messages = [
    from_ana(1, "Rain", "Hi Ms. Lee,\n\non the\ntin roof\n\n  all day"),
    from_ana(2, "Rain", "on the\ntin roof\n\n  all night"),
    from_ana(3, "Re: Rain", "Did you get it?"),
  ]
  made = printed(messages)
  expect made.summary
    == "Printed 1 poem on 2 pages, with 0 proof slips. No poem was taken from 1 message: see set-aside.txt."
  expect made.set_aside.lines() == [
    "Message 1, from Ana Ruiz <ana@x>: Rain",
    "  Greeting:",
    "    | Hi Ms. Lee,",
    "  “Rain”, which message 2 replaced:",
    "    | on the",
    "    | tin roof",
    "    |",
    "    |   all day",
    "",
    "Message 3, from Ana Ruiz <ana@x>: Re: Rain",
    "  No poem was taken from this message.",
    "  Text:",
    "    | Did you get it?",
  ]
}

expect printed([]).set_aside == "Nothing was set aside.\n"

test "words that only the plain version has are listed as set aside" {
  extra = each("-- \nfor my grandpa", "-- \nlet it rain", "[for my grandpa]", "♥", "<a.example>")
  message = Message {
    ..from_ana(1, "Rain", "{rain}\n\n{extra}"),
    formatted: html(rain.replace("\n", "<br>")),
  }

  made = printed([message])
  expect made.poems() == [("Rain", rain)] and made.sets_aside(extra)
}

test "a signature that differs between the versions is listed both ways" {
  poem = each(rain, "")
  message = Message {
    ..from_ana(1, "Rain", "{poem}\n-- \nfor my grandpa"),
    formatted: html("{poem.replace("\n", "<br>")}<div class='gmail_signature'>Chess club</div>"),
  }

  made = printed([message])
  expect made.sets_aside("for my grandpa") and made.sets_aside("Chess club")
}

table Shape      | text: Str {
  verse          | "the # falls"
  gap            | ""
  greeting       | "Hi Ms. #,"
  title          | "Title: #"
  byline         | "by Ana #"
  unspelled_name | "by Ana ♥"
  name           | "Ana"
  note           | "Hope you like # too!"
  signature      | "-- "
  quotation      | "> #"
  attribution    | "On Monday, # wrote:"
  forward        | "-----Original Message-----"
  bracket        | "[# falls"
  full           | "the river goes on and on under the bridge and past the old mill to #"
}

type Versions = both | plain_only | formatted_only
data Row { shape: Shape, versions: Versions }
type Rows = List<Row> where it.size <= 12
data Letter { rows: Rows, is_reply: Bool, is_damaged: Bool, is_flowed: Bool }
type Letters = List<Letter> where it.size <= 4

// Each "#" becomes a word that's nowhere else in the mail.
fn Letter.typed(self, number: Int, without: Versions) -> List<Text> {
  List
    .filled_by(@rows.size, at => at)
    .filter(at => @rows[at].versions != without)
    .map(at => @rows[at].shape.text.replace("#", "m{number}r{at}x"))
}

fn Letter.message(self, number: Int) -> Message {
  Message {
    ..from_ana(number, if @is_reply { "Re: Rain" } else { "Rain" }, ""),
    plain: Plain { text: @typed(number, :formatted_only).join("\n"), is_flowed: @is_flowed },
    formatted: @typed(number, :plain_only).flat_map(row => html("<br>") + [Token.text(row)]),
    damage: if @is_damaged { "cut off" } else { none },
  }
}

test "whatever each version holds, its words are in the booklet or are set aside" (
  letters: Letters,
) {
  messages = List.filled_by(letters.size, at => letters[at].message(at))
  made = printed(messages, Paper { width: 30, height: 10 })
  files = made.booklet + made.set_aside
  for number, letter in letters {
    for at, row in letter.rows {
      if row.shape.text.has('#') { expect files.contains("m{number}r{at}x") }
      if row.shape is :unspelled_name { expect files.contains("♥") }
    }
  }
}
