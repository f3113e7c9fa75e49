// The guesses that go on a proof slip, with what the slip says about each.

// A guess about the spacing before one word.
pub table Doubt | question: Str {
  flowed_early  | "This break is marked as the mail program's, but the line isn't full, so it was kept."
  wrap_joined   | "The email broke a full line here. That looks like the mail program, so it was joined."
  wrap_kept     | "This break follows a full line, so it may be the mail program's. It was kept."
}
