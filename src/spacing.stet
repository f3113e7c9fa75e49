// Takes out the spacing that a mail program added to every line of a poem.
import ./words { Word, same_wording }

// Returns the size of a break between lines, if the mail program seems to have padded them all.
pub fn padded_break(poem: [Word]) -> Size? {
  // A wrap is never padded, so one that was kept shows nothing.
  starts = (try poem.slice(1, poem.size)).filter(
    word => word.breaks > 0 and not word.doubts.has(:wrap_kept)
  )
  if not starts.all(word => word.suspect is :padding) { return none }

  starts.map(word => word.breaks).min()
}

pub fn shared_indent(poem: [Word]) -> Size {
  poem.filter(word => word.breaks > 0).map(word => word.spaces).min() else 0
}

// Closes up any padding, and moves the whole poem to the left edge.
pub fn tidy(poem: [Word]) -> List<Word> {
  claim same_wording(result, poem)
  claim every at in 0..poem.size { (result[at].breaks > 0) == (poem[at].breaks > 0) }

  padding = padded_break(poem) else 1
  margin = shared_indent(poem)
  poem.map(word => {
    if word.breaks == 0 { return word }
    Word { ..word, breaks: if word.breaks > padding { 2 } else { 1 }, spaces: word.spaces - margin }
  })
}
