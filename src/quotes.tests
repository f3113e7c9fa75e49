import ./formatted
import ./mail { Plain }
import ./plain
import ./samples { html }

fn own(
  text: Str,
  is_reply: Bool = false,
  is_forward: Bool = false,
  is_flowed: Bool = false,
) -> Text {
  words.as_text(split(plain.read(Plain { text, is_flowed }), Origin { is_reply, is_forward }).own)
}

fn own_formatted(source: Str) -> Text {
  words.as_text(split(formatted.read(html(source)), Origin {}).own)
}

test "a quotation and its attribution go, whether they're above or below" {
  quotation = "On Monday, Ms. Lee wrote:\n> Send a poem.\n>\n>> Soon."
  expect own("rain\nfalls\n\n{quotation}") == "rain\nfalls"
  expect own("{quotation}\n\nrain\nfalls") == "rain\nfalls"
}

test "an attribution may be wrapped, or in another language" {
  expect own(
    "rain\n\nOn Mon, Jan 4, 2027 at 9:00 AM Dana Lee <dana.lee@school.example>\nwrote:\n\n> hi"
  ) == "rain"
  expect own("rain\nEl lunes, lee@school.example escribió:\n> hola") == "rain"
}

test "a poem may begin its lines with >, unless it's in a reply" {
  expect own("I said:\n> be me\n> write poem") == "I said:\n> be me\n> write poem"
  expect own("rain\n> Send a poem.", is_reply: true) == "rain"
  expect own("rain \n> Send a poem.", is_reply: true, is_flowed: true) == "rain"
}

test "a copied message goes, to its end" {
  banner = each("", "________________\n", "-----Original Message-----\n")
  expect own("rain\n\n{banner}From: Dana Lee\nSent: Monday\n\nSend a poem.", is_forward: true)
    == "rain"
  expect own("rain\n\n-----Original Message-----\nFrom: Dana Lee\nSent: Monday") == "rain"
  expect own("From: the sea\nTo: the shore", is_forward: each(false, true))
    == "From: the sea\nTo: the shore"
}

test "a signature goes, but a divider stays" {
  expect own("rain\n-- \nAna\nChess club", is_flowed: each(false, true)) == "rain"
  expect own("rain\n--\nsun") == "rain\n--\nsun"
}

test "a formatted version marks its own quotations and signatures" {
  expect own_formatted("rain<div class='x gmail_signature'>Ana</div>") == "rain"
  expect own_formatted("rain<div>Ms. Lee wrote:</div><blockquote type='cite'>hi</blockquote>sun")
    == "rain\nsun"
  expect own_formatted("rain<blockquote>falls</blockquote>") == "rain\n    falls"
}
