// What each answer does to the files.
import ./checking
import ./mail { Message }
import ./mail_programs { Program, Typed }
import ./printing { answered, poem_answered }
import ./samples { below_wrap, disclaimer, from, from_ana, from_ben, full_row, rain, snow, wrapped }
import ./words

test "a wide row that last cuts doesn't hide a wrap" {
  made = poem_answered("{wrapped}\n\n{disclaimer}", "last until morning")
  expect made.poems() == [("Rain", "{full_row} {below_wrap}")] and made.sets_aside(disclaimer)
  expect made.slip_text().contains("so it was joined")
}

test "a break, a join and a gap are printed, and settle the doubts at their places" {
  messages = [
    from_ana(4, "Rain", wrapped),
    from_ben(4, "Snow", "{snow}\nand then the bus\ncomes"),
    from("Zoe Park", 4, "Rain", rain),
  ]
  made = answered(
    messages,
    "message 1 ana@x\nbreak and down | here\nmessage 2 Ben@X\njoin the bus | comes\nmessage 3 zoe@x\ngap here | and i",
  )
  expect made.has_no_slip()
    and made.poems() == [
      ("Rain", wrapped),
      ("Snow", "{snow}\nand then the bus comes"),
      ("Rain", rain.replace("here\n", "here\n\n")),
    ]
}

test "an answer about one place leaves the doubt at another" {
  made = poem_answered("{wrapped}\n{full_row}\nAnd back", "join down | here")
  expect made.slip_text().contains("message 1 Line 6:") and not made.slip_text().contains("Line 1:")
}

test "a gap after every line stays in question until each one that was closed is answered" {
  text = "snow\n\nfalls\n\nhere\n\n\n\ntoday"
  made = poem_answered(text, "gap falls | here")
  expect made.poems()[0].1 == "snow\nfalls\n\nhere\n\ntoday" and not made.has_no_slip()
  expect poem_answered(text, "gap falls | here\nbreak snow | falls").has_no_slip()
}

test "a poem may have a bar as a word" {
  made = poem_answered("rain | snow | hail\nall day", "break | | snow\nbreak snow | |")
  expect made.poems()[0].1 == "rain |\nsnow\n| hail\nall day"
}

type Count = Int where 1 <= it <= 4
type Pick = Int where 0 <= it <= 40
data Verse { follows_gap: Bool, is_indented: Bool, word_count: Count }
type Verses = List<Verse> where 1 <= it.size <= 6

table Mark | keyword: Str {
  join     | "join"
  split    | "break"
  gap      | "gap"
}

type Marks = List<(Mark, Pick)> where it.size <= 4

// A letter in which no word comes twice.
fn typed_letter(verses: [Verse]) -> List<Typed> {
  var rows = "Hi Ms. Lee,\n\nTin Roof\nby Ana Ruiz\n".lines().map(text => Typed { text })
  for at, verse in verses {
    if verse.follows_gap { rows.push(Typed {}) }
    text = List.filled_by(verse.word_count, nth => "v{at}w{nth}").join(" ")
    rows.push(Typed { indent: if verse.is_indented { 4 } else { 0 }, text })
  }

  rows + [Typed {}, Typed { text: "Sent from my iPhone" }]
}

// Each word of the text, with the spacing before it.
fn spaced_words(text: Str) -> List<(Text, Text)> {
  var found = List<(Text, Text)>(), rest = text
  for word in text.words() {
    (before, some(after)) = rest.cut_text(word) else panic("the word came from the text")
    found.push((before, word))
    rest = after
  }

  found
}

test "any answers about a poem's lines are applied exactly and lose no word, or are refused" (
  verses: Verses,
  program: Program,
  picks: (Pick, Pick),
  marks: Marks,
) {
  rows = typed_letter(verses)
  body = mail_programs.send(program, rows)
  messages = [Message { ..from_ana(4, "Rain", ""), plain: body.plain, formatted: body.formatted }]
  all: List<Text> = rows.flat_map(row => row.text.words().map(word => copy word))
  first = min(picks.0 % all.size, picks.1 % all.size)
  last = max(picks.0 % all.size, picks.1 % all.size)
  edges = "message 1 ana@x\nlast {all[last]}\nfirst {all[first]}\n"

  // A few places are outside the poem.
  places = marks.map(((_, pick)) => max(first + pick % (last - first + 1), 1))
  var text = copy edges, bad_lines = List<Int>()
  for nth, at in places {
    text.add("{marks[nth].0.keyword} {all[at - 1]} | {all[at]}\n")
    is_contradicted = any other, place in places { place == at and marks[other].0 != marks[nth].0 }
    if at <= first or at > last or is_contradicted { bad_lines.push(nth + 4) }
  }

  made = answered(messages, text) catch checking.Refusal(refusal) {
    expect refusal.faults.map(fault => fault.line) == bad_lines
    return
  }

  expect bad_lines == []
  var expected = spaced_words(answered(messages, edges).poems()[0].1)
  expect expected.map(word => word.1) == all[first..=last]
  for nth, at in places {
    was = spaced_words(answered(messages, edges).poems()[0].1)[at - first].0
    indent = was.cut_last('\n').1 else ""
    expected[at - first].0 = match marks[nth].0 {
      :join => " "
      :split => "\n{indent}"
      :gap => "\n\n{indent}"
    }
  }

  expect spaced_words(made.poems()[0].1) == expected

  // The title is the fourth and fifth words, and the byline is the next three.
  heading = if first >= 8 { all[3..8] } else if first >= 5 { all[3..5] } else { all[..0] }
  listed = made.set_aside.lines().filter_map(row => row.strip_prefix("    |")).join(" ")
  expect words.one_line(listed)
    == (all[..first] + all[last + 1..]).filter(word => not heading.has(word)).join(" ")
  expect made.poems()[0].0 == if first >= 5 { "Tin Roof" } else { "Rain" }
}
