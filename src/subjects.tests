fn title(subject: Str) -> Text { parse(subject, "Ana Ruiz").title }

test "labels around a title are dropped" {
  subject = each(
    "Tin Roof",
    "Poem: Tin Roof",
    "[EXTERNAL] Poetry homework: Tin Roof (revised) - Ana Ruiz",
    "my poem “Tin Roof” by Ana",
    "REVISED Tin Roof",
    "Tin Roof, final version",
    "Fwd: Tin Roof v2",
  )
  expect title(subject) == "Tin Roof"
}

test "a title keeps its own punctuation and words" {
  subject = each(
    "Rain: A Lament (for Jo)",
    "Down by the River",
    "1984",
    "Ana",
    "The End",
    "A Poem for Jo",
    "?!",
    "Re:birth",
    "[sic] Transit",
  )
  expect title(subject) == subject
}

test "a subject may give no title" {
  expect title(each("", "my poem", "Ana's haiku", "Poem #2 - Ana Ruiz, Period 3", "(no subject)"))
    == ""
}

expect parse("RE: Re: Rain", "")
  == Subject { title: "Rain", is_reply: true, is_forward: false, thread: "rain" }

test "a title is a run of the subject's own text" (subject: Text) {
  expect unicode.words(subject).join(" ").contains(title(subject))
}
