// Guesses which breaks are wraps, when there's only a plain version to go by.
import unicode
import ./phrases
import ./words { Word, same_wording }

// Joins the lines that were probably wrapped. Each guess is recorded as a doubt, whichever way it
// went.
pub fn unwrap(sent: [Word]) -> List<Word> {
  claim same_wording(result, sent)
  claim every at in 0..sent.size {
    if sent[at].suspect is :wrap {
      not result[at].doubts.is_empty()
    } else {
      result[at] == sent[at]
    }
  }

  forced = forced_breaks(sent)
  List.filled_by(sent.size, at => settle(sent[at], forced.has(at)))
}

// Takes every break as the poet's, for a mail program that has been shown not to wrap.
pub fn rule_out(sent: [Word]) -> List<Word> {
  claim same_wording(result, sent)

  sent.map(word => if word.suspect is :wrap { Word { ..word, suspect: none } } else { word })
}

// Nothing is joined from a wide row on, since that row was never wrapped.
pub fn may_be_joined(word: Word) -> Bool { word.suspect is :wrap and not word.is_past_wide_row }

fn settle(word: Word, is_forced: Bool) -> Word {
  if word.suspect is not :wrap { return word }
  if is_forced and not starts_like_a_line(word.text) {
    Word { text: word.text, spaces: 1, doubts: [:wrap_joined] }
  } else {
    Word { ..word, suspect: none, doubts: [:wrap_kept] }
  }
}

// A capital suggests a new line, unless it's the one that "I" always has.
fn starts_like_a_line(text: Str) -> Bool {
  is_pronoun = text == "I" or text.starts_with("I'") or text.starts_with("I’")
  phrases.is_capitalized(text) and not is_pronoun
}

// Returns the positions of the words that couldn't have fitted on the row before. Rows that were
// wrapped from one line share a margin, which is at least as far out as the widest of them. That
// tells a wrapped paragraph from a run of long lines.
fn forced_breaks(sent: [Word]) -> Set<Int> {
  var forced = Set<Int>(), run = List<(Int, Int)>(), width = 0, margin = 0
  for at, word in sent {
    word_width = unicode.display_width(word.text)
    if word.breaks > 0 {
      if may_be_joined(word) { run.push((at, width + 1 + word_width)) }
      width = 0
    }

    width += word.spaces + word_width
    margin = max(margin, width)
    if ends_run(sent.get(at + 1)) {
      forced.extend(run.filter(((_, needed)) => needed > margin).map(((position, _)) => position))
      run.clear()
      margin = 0
    }
  }

  forced
}

fn ends_run(next: read Word?) -> Bool {
  word = next else return true
  word.breaks > 0 and not may_be_joined(word)
}
