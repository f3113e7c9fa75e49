import ./formatted as formatted_reader
import ./mail { Plain }
import ./plain as plain_reader
import ./samples { full_row, html }

data Outcome { text: Text, doubts: List<Doubt> = [], queries: List<Query> = [] }

fn compared(source: Str, text: Str) -> Outcome {
  reading = reconcile(formatted_reader.read(html(source)), plain_reader.read(Plain { text }))
  Outcome {
    text: words.as_text(reading.words),
    doubts: reading.words.flat_map(word => word.doubts),
    queries: reading.queries,
  }
}

test "the formatted version settles whether a full line was wrapped" {
  text = "{full_row}\nTo the sea"
  expect compared("{full_row} To the sea", text) == Outcome { text: "{full_row} To the sea" }
  expect compared("{full_row}<br>to the sea", "{full_row}\nto the sea")
    == Outcome { text: "{full_row}\nto the sea" }
}

test "a version that's alone is used" {
  expect compared("a<br>b", "") == Outcome { text: "a\nb" }
  expect compared("<br>", "{full_row}\nstream")
    == Outcome { text: "{full_row} stream", doubts: [:wrap_joined] }
}

test "each version supplies the indents that the other lost" {
  expect compared("a<br>   b  c<blockquote>d</blockquote>e", "a\n   b  c\nd\n e")
    == Outcome { text: "a\n   b  c\n    d\ne" }
}

test "the marks that a plain version gains aren't printed, and aren't a difference" {
  expect compared("<b>Rain</b> on <a>tin</a><br>falls", "*Rain* on tin <http://a.example>\nfalls")
    == Outcome { text: "Rain on tin\nfalls" }
  expect compared("rain<img>", "rain\n[image: my dog.jpg]") == Outcome { text: "rain" }
}

test "blank lines between all of one version's lines are its mail program's" {
  expect compared("a<br>b<br>c<br><br>d", "a\n\nb\n\nc\n\n\n\nd")
    == Outcome { text: "a\nb\nc\n\nd" }
  expect compared("<p>a<p>b<p>c<p>d", "a\nb\nc\n\nd") == Outcome { text: "a\nb\nc\n\nd" }
}

test "a difference that nothing explains is a doubt" {
  source = "a<br>b<br>c<br>d"
  expect compared("{source} e", "a\nb\nc\nd\ne")
    == Outcome { text: "a\nb\nc\nd e", doubts: [:break_dropped] }
  expect compared(source, "a\nb\nc d") == Outcome { text: "a\nb\nc\nd", doubts: [:break_kept] }
  expect compared(source, "a\nb\nc\n\nd") == Outcome { text: "a\nb\nc\nd", doubts: [:gap_dropped] }
  expect compared("a<br>b<br><br>c", "a\nb\nc")
    == Outcome { text: "a\nb\n\nc", doubts: [:gap_kept] }
}

test "a formatted version with no breaks takes the plain one's" {
  expect compared("a\n  b\n\n{full_row} stream", "a\n  b\n\n{full_row}\nstream") == Outcome {
    text: "a\n  b\n\n{full_row} stream",
    doubts: [:wrap_joined],
    queries: [:breaks_from_plain],
  }
}

test "versions with different words are queried" {
  expect compared("rain<br>falls", each("Please view this as HTML", "rain\nfalls\nagain", "rain"))
    == Outcome { text: "rain\nfalls", queries: [:versions_differ] }
}

test "a bracket that's never closed doesn't hide a difference" {
  expect compared("rain<br>all day", "rain\n[falls\nall day\nand all night").queries
    == [:versions_differ]
}

table Extra      | text: Str             | differs: Bool {
  nothing        | ""                    | false
  picture        | "[image: my dog.jpg]" | false
  inline_picture | "[cid:image001.png]"  | false
  word           | "snow"                | true
  unclosed       | "[snow"               | true
  unopened       | "snow]"               | true
}

test "words that only the plain version has are queried, unless they're all in brackets" (
  extras: List<Extra>,
) {
  source = List.filled_by(extras.size, at => "rain{at}").join("<br>")
  text = List.filled_by(extras.size, at => "rain{at} {extras[at].text}").join("\n")
  expect compared(source, text).queries.has(:versions_differ) == extras.any(extra => extra.differs)
}
