import ./mail { Plain }
import ./plain

fn heading(top: Str, subject: Str) -> Heading {
  poem = lines.split(plain.read(Plain { text: "{top}on the tin roof\nall night" }))
  find(poem, Envelope { poet: "Ana Ruiz", recipients: "", title: subject })
}

test "a line that repeats the subject, or is labeled, is the title as the poet typed it" {
  expect heading("RAIN!\n\n", "Rain") == Heading { size: 1, title: "RAIN!" }
  expect heading("Title: rain, again\n", "") == Heading { size: 1, title: "rain, again" }
}

test "a title that's also the first line stays in the poem" {
  expect heading("Rain\n", "Rain") == Heading { query: :title_repeated }
}

test "a byline names the poet, and shows that the line above is a title" {
  expect heading("rain\nby Ana\n", "") == Heading { size: 2, title: "rain", byline: "Ana" }
  expect heading("Rain\nBy: Jo Ruiz-Diaz\n\n", "")
    == Heading { size: 2, title: "Rain", byline: "Jo Ruiz-Diaz" }
  expect heading("by Ana Ruiz\n\n", "Rain") == Heading { size: 1, byline: "Ana Ruiz" }
  expect heading(each("Rain\nby the river\n\n", "we camped\nby Lake Erie\n\n"), "") == Heading {}
}

test "a first line that stands alone may be the title" {
  expect heading("Rain in June\n\n", "") == Heading { size: 1, title: "Rain in June" }
  expect heading("rain\n\n", "") == Heading { size: 1, title: "rain", query: :title_guessed }
  expect heading("Rain\n\n", "for Friday")
    == Heading { size: 1, title: "Rain", query: :title_guessed }
  expect heading("listen\n\n", "Rain") == Heading {}
  expect heading(each("Dear Moon,\n\n", "I\n\n"), "") == Heading {}
}
