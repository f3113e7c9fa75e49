import ./samples { html }

fn shown(source: Str) -> Text { words.as_text(read(html(source))) }

test "Gmail's lines and gaps" {
  expect shown("<div>one<div>two<br></div><div><br></div><div>&nbsp; &nbsp; three</div></div>")
    == "one\ntwo\n\n    three"
}

test "the source's own line breaks and spaces don't show" {
  expect shown("<div>\n  one\n two  <b>th</b>ree<br>\n four</div>") == "one two three\nfour"
}

test "preformatted text keeps them" {
  expect shown("<pre>one\r\n  two\n\nthree</pre>") == "one\n  two\n\nthree"
  expect shown("<span style='white-space: pre-wrap'>\tone</span>  two") == "    one two"
  expect shown("<div style='white-space:pre-line'>one\n  two</div>") == "one\ntwo"
}

test "a paragraph's margin is a gap that may be padding, unlike a blank line that was typed" {
  found = read(html("<p>one<p>two<br><br>three</p>"))
  expect found.map(word => (word.breaks, word.suspect)) == [(1, none), (2, :padding), (2, none)]
}

test "Outlook's paragraphs, and others without margins, are lines" {
  line = "<p class='MsoNormal'>"
  expect shown("{line}one</p>{line}two</p>{line}<o:p>&nbsp;</o:p></p>{line}three</p>")
    == "one\ntwo\n\nthree"
  expect shown("<p style='margin:0'>one</p><p style='margin-top:0pt;margin-bottom:0pt'>two</p>")
    == "one\ntwo"
}

test "margins become indents, and add up" {
  quote = "<blockquote style='margin:0 0 0 40px;padding:0px'>"
  expect shown("a{quote}b{quote}c</blockquote></blockquote>d") == "a\n    b\n        c\nd"
  expect shown("<div style='MARGIN-LEFT:.5in'>a</div>") == "     a"
  expect shown("<div style='margin-left:40px;text-indent:-20px'>a<br>b</div>") == "  a\n    b"
  expect shown("<div style='margin-left:1e30px'>a</div>").size == 201
  expect shown("<div style='margin-left:{each("auto", "", "NaNpx", "-9in")}'>a</div>") == "a"
}

test "hidden text is left out" {
  expect shown("<title>x</title><style>p</style>a<div style='display:none'>b<br></div>c") == "ac"
}

test "what a mail program made of a number or an emoji is turned back" {
  expect shown(
    "<ol><li><p style='margin:0'>one<li>two <img data-emoji='x' alt='🌧'><img alt='photo.png'></ol>"
  ) == "    1. one\n    2. two 🌧"
}

table Piece | source: Str {
  word      | "word "
  block     | "<div style='margin-left:3em;text-indent:-9em'>"
  block_end | "</div>"
  paragraph | "<p>"
  span      | "<span>"
  span_end  | "</span>"
  line_end  | "<br>"
  pre       | "<pre>"
}

test "no word is lost, however the tags are nested" (pieces: List<Piece>) {
  found = read(html(pieces.map(piece => piece.source).join("")))
  expect found.size == pieces.count(piece => piece is :word)
}

test "cells don't run together, and a list without numbers gets bullets" {
  expect shown("<table><tr><td>one</td><td>two</td><tr><th>three</table>") == "one two\nthree"
  expect shown("<ul><li>one</ul><li>two") == "    • one\n• two"
}

fn visible_chars(text: Str) -> List<Char> {
  text.char_list().filter(char => {
    not char.is_space() and char is not '\0'..='\x1f' | '\x7f'..='\u{9f}' | '\u{200b}' | '\u{feff}'
  })
}

test "no character is altered, whatever tags are around it" (parts: List<(Piece, Text)>) {
  tokens = parts.flat_map(((piece, text)) => html(piece.source) + [Token.text(text)])
  typed = parts.map(((piece, text)) => if piece is :word { "word{text}" } else { text })
  expect read(tokens).flat_map(word => word.text.char_list()) == visible_chars(typed.join(""))
}

test "a rule divides stanzas" {
  expect shown("<div>one</div><hr><div>two</div>") == "one\n\ntwo"
}

test "an element's style says whether it's a line of its own" {
  expect shown("<span style='display:block'>one</span>two") == "one\ntwo"
  expect shown("one <div style='display:inline'>tw</div>o") == "one two"
  expect shown("<p>one<br style='display:block'>two<b style='display:block'>three</b></p>")
    == "one\ntwo\nthree"
}

// The elements that HTML's standard shows as blocks, or as a table's rows.
const standard_blocks = "address article aside blockquote caption center dd details dir div dl dt fieldset figcaption figure footer form h1 h2 h3 h4 h5 h6 header hgroup legend main menu nav ol p pre section summary table tr ul"

test "any element is on a line of its own exactly when a browser would show it so" {
  name = each("{standard_blocks} a b font i o:p span u".words().list().map(word => "{word}"))
  display = each("", "block", "flex", "inline")
  is_block = if display == "" { standard_blocks.words().has(name) } else { display != "inline" }
  found = read(html("one <{name} style='display:{display}'>two</{name}> three"))
  expect found.map(word => word.breaks > 0) == [true, is_block, is_block]
}

test "a list's items keep the numbers that the poet saw" {
  expect shown(
    "<ol><li>one</ol>rain<ol start='2'><li>two</ol><ol type='I' start='3'><li>three</ol>"
  ) == "    1. one\nrain\n    2. two\n    III. three"
}

test "an emoji that became a picture is kept, whatever its class" {
  expect shown("rain <img class='EmojiInsert' alt='🌧'>") == "rain 🌧"
}

table Numbering | kind: Str | css: Str      | from_3: Str | at_49: Str {
  digits        | "1"       | "decimal"     | "3 4 5"     | "49"
  small_letters | "a"       | "lower-alpha" | "c d e"     | "aw"
  capitals      | "A"       | "upper-latin" | "C D E"     | "AW"
  small_roman   | "i"       | "lower-roman" | "iii iv v"  | "xlix"
  roman         | "I"       | "upper-roman" | "III IV V"  | "XLIX"
}

test "every way of numbering a list is followed" {
  numbering = each(Numbering.all)
  look = "list-style-type:{numbering.css}"
  (on_list, on_item) =
    each(("type='{numbering.kind}'", ""), ("style='{look}'", ""), ("", "style='{look}'"))
  item = "<li {on_item}>x</li>"
  source = "<ol start='3' {on_list}>{item.repeat(3)}<li value='49' {on_item}>x</li></ol>"
  labels = read(html(source)).filter_map(word => copy try word.text.strip_suffix("."))
  expect labels.join(" ") == "{numbering.from_3} {numbering.at_49}"
}

test "a list may start anywhere" (start: Int) {
  kind = each(Numbering.all).kind
  found = read(html("<ol type='{kind}' start='{start}'><li>x<li>y</ol>"))
  expect found.size == 4 and found[0].text != found[2].text
}
