// The guesses that go on a proof slip, with what the slip says about each.

// A guess about the spacing before one word.
pub table Doubt | question: Str {
  flowed_early  | "This break is marked as the mail program's, but the line above isn't full, so it was kept."
}
