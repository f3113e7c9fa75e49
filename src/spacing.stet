// Takes out the spacing that a mail program added to every line of a poem, and puts in the
// spacing that answers give.
import ./rulings { Spacing }
import ./words { Word, same_wording }

// Returns the size of a break between lines, if the mail program seems to have padded them all.
pub fn padded_break(poem: [Word]) -> Size? {
  // A wrap is never padded, so one that was kept shows nothing.
  starts = (try poem.slice(1, poem.size)).filter(
    word => word.breaks > 0 and not word.doubts.has(:wrap_kept)
  )
  if not starts.all(word => word.suspect is :padding) { return none }

  starts.map(word => word.breaks).min()
}

pub fn shared_indent(poem: [Word]) -> Size {
  poem.filter(word => word.breaks > 0).map(word => word.spaces).min() else 0
}

// Closes up any padding, and moves the whole poem to the left edge.
pub fn tidy(poem: [Word]) -> List<Word> {
  claim same_wording(result, poem)
  claim every at in 0..poem.size { (result[at].breaks > 0) == (poem[at].breaks > 0) }

  padding = padded_break(poem) else 1
  margin = shared_indent(poem)
  poem.map(word => {
    if word.breaks == 0 { return word }
    Word { ..word, breaks: if word.breaks > padding { 2 } else { 1 }, spaces: word.spaces - margin }
  })
}

// Says whether a tidied poem has a gap that was closed up, and has had no answer.
pub fn has_closed_gap(poem: [Word]) -> Bool {
  poem[1..].any(word => word.breaks == 1 and word.suspect is :padding)
}

// The answered places have their spacing and are no longer in doubt, and no other word changes.
pub spec fn is_respaced(poem: [Word], guess: [Word], spacings: Map<Size, Spacing>) -> Bool {
  same_wording(poem, guess) and every at, word in poem {
    if spacings.get(at) is some(given) {
      word.breaks == given.breaks
        and word.doubts.size == 0
        and word.spaces
          == if given is :space { 1 } else if guess[at].breaks > 0 { guess[at].spaces } else { 0 }
    } else {
      word == guess[at]
    }
  }
}

pub fn respace(poem: [Word], spacings: Map<Size, Spacing>) -> List<Word> {
  claim is_respaced(result, poem, spacings)

  List.filled_by(poem.size, at => {
    word = poem[at]
    given = spacings.get(at) else return word
    indent = if word.breaks > 0 { word.spaces } else { 0 }
    Word { text: word.text, breaks: given.breaks, spaces: if given is :space { 1 } else { indent } }
  })
}
