// The guesses that go on a proof slip, with what the slip says about each.

// A guess about the spacing before one word.
pub table Doubt | question: Str {
  flowed_early  | "This break is marked as the mail program's, but the line isn't full, so it was kept."
  wrap_joined   | "The email broke a full line here. That looks like the mail program, so it was joined."
  wrap_kept     | "This break follows a full line, so it may be the mail program's. It was kept."
  break_dropped | "Only the plain version breaks the line here, so it was joined."
  break_kept    | "Only the formatted version breaks the line here. The break was kept."
  gap_dropped   | "Only the plain version has a stanza gap here, so it was left out."
  gap_kept      | "Only the formatted version has a stanza gap here. The gap was kept."
}

// A guess about a whole poem.
pub table Query     | question: Str {
  versions_differ   | "The plain and formatted versions have different words. The formatted one was printed, and the plain one was set aside."
  breaks_from_plain | "The formatted version runs the lines together, so the plain version's breaks were used."
  start_unclear     | "It isn't clear where the greeting ends and the poem begins. Check the first lines."
  end_unclear       | "It isn't clear where the poem ends and the sign-off begins. Check the last lines."
  title_guessed     | "The first line stood alone, so it was taken as the title."
  title_wrapped     | "The heading fills a line, so the mail program may have broken it. Check where the poem begins."
  title_repeated    | "The first line is the same as the title. It was kept as a line of the poem."
  byline_guessed    | "The line that starts with “by” was taken as the poet's name, though it isn't the sender's."
  double_spaced     | "Every line had a gap after it. That looks like the mail program, so they were closed up."
  charset_guessed   | "The message's character set had to be guessed. Check its accents and quotation marks."
  has_attachment    | "The message has an attachment, which wasn't opened."
  may_be_note       | "This is short enough to be a note, and not a poem."
  rewritten         | "This or its draft replaced a poem with the same title but mostly different words, which was set aside."
  retitled          | "This or its draft replaced a poem with mostly the same words but a different title, which was set aside."
  renamed           | "This replaced a poem that came from the same address under another name. Check the poet's name."
  order_unknown     | "The dates don't show which revision is the latest. The other one was set aside."
  both_printed      | "The poet sent another poem under this title or subject. They differ, so both were printed."
}
