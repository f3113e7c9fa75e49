// Moves the start and the end of a poem to where the answers put them.
import ./rulings { Ruling }
import ./spacing
import ./words { Word, same_wording }

// Positions among a letter's words. The heading runs up to `start`, and the sign-off from `end`.
pub data Edges { heading_start: Size, start: Size, end: Size }

// An end that has no answer stays where it was guessed, unless the other answer's words reach past
// it. Then the poem takes in the whole of the greeting, heading or sign-off that they reach.
pub fn answered(guess: Edges, word_count: Size, ruling: Ruling) -> (Size, Size) {
  require ruling.is_in_order() and (ruling.first?.end else 0) <= word_count

  // No answer leaves a poem without words.
  claim if guess.start < guess.end { result.0 < result.1 }

  match (ruling.first, ruling.last) {
    (some(first), some(last)) => (first.start, last.end)
    (some(first), none) =>
      (first.start, if first.end <= guess.end { guess.end } else { word_count })
    (none, some(last)) if last.start < guess.heading_start => (0, last.end)
    (none, some(last)) if last.start < guess.start => (guess.heading_start, last.end)
    (none, some(last)) => (guess.start, last.end)
    (none, none) => (guess.start, guess.end)
  }
}

// If these words begin mid-line, they begin a line of their own, at the poem's left edge.
pub fn cut(letter: [Word], start: Size, end: Size) -> List<Word> {
  claim same_wording(result, letter[start..end])

  var poem = copy letter[start..end]
  if start > 0 and poem.first()?.breaks == 0 {
    line_start = letter[..start].find_last_where(word => word.breaks > 0) else 0
    poem[0].breaks = 1
    poem[0].spaces = spacing.shared_indent(letter[line_start..end])
  }

  poem
}
