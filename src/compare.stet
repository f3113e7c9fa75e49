// Compares the two versions of a message. The formatted one supplies the words, since the plain one
// gains marks such as *these* and <links>. Each shows some of the spacing that the other has lost.
import diff
import unicode
import ./doubts { Doubt, Query }
import ./words { Word, same_wording }
import ./wraps

pub data Reading { words: List<Word>, queries: List<Query> = [] }

// The plain version only supplies the words if the formatted one has none of the student's.
pub fn is_plain_used(formatted: [Word]) -> Bool { formatted.is_empty() }

// If a wide row was added on the way, it and the rows below it show none of the mail program's
// habits.
pub fn reconcile(formatted: [Word], plain: [Word], was_wide_row_added: Bool = false) -> Reading {
  claim same_wording(result.words, if formatted.is_empty() { plain } else { formatted })

  if is_plain_used(formatted) { return Reading { words: wraps.unwrap(plain) } }
  if plain.is_empty() { return Reading { words: copy formatted } }

  alignment = align(formatted, plain)
  habits = Habits.of(formatted, plain, alignment.partners, was_wide_row_added)
  guide = if habits.formatted_loses_breaks { wraps.unwrap(plain) } else { copy plain }
  settled = List.filled_by(formatted.size, at => {
    partner = alignment.partners[at] else return formatted[at]
    word = settle(formatted[at], guide[partner], habits)
    Word { ..word, is_past_wide_row: plain[partner].is_past_wide_row }
  })

  var queries = List<Query>()
  if alignment.has_other_words { queries.push(:versions_differ) }
  if habits.formatted_loses_breaks { queries.push(:breaks_from_plain) }
  Reading { words: settled, queries }
}

// Says whether `version` has all of the `other` one's words, in their order. The marks that a plain
// version gains for quotations, emphasis, bullets and rules don't count.
pub fn has_words_of(version: [Word], other: [Word]) -> Bool {
  claim if result { covers(version, other) }

  var next = 0
  for at, word in other {
    invariant 0 <= next <= version.size and covers(version[..next], other[..at])

    // Nearly every word is the same in both, and this spares it a copy.
    if next < version.size and version[next].text == word.text {
      next += 1
      continue
    }

    spelling = unmarked(word)
    if spelling.is_empty() { continue }
    twin = next + (version[next..].find_where(each => unmarked(each) == spelling) else return false)

    next = twin + 1
  }

  true
}

// No word is in the `other` version more times than it's in this one.
pub spec fn covers(version: [Word], other: [Word]) -> Bool {
  every spelling: List<u8> {
    spelling.size == 0 or tally(other, spelling) <= tally(version, spelling)
  }
}

spec fn tally(version: [Word], spelling: [u8]) -> Int {
  version.count(word => without_marks(word.text) == spelling)
}

spec fn without_marks(text: [u8]) -> [u8] { text.filter(byte => not ">*/_-".bytes.has(byte)) }

fn unmarked(word: Word) -> List<u8> {
  claim result == without_marks(word.text)

  word.text.bytes.filter(byte => byte is not '>' | '*' | '/' | '_' | '-')
}

// `partners` has the plain version's position for each formatted word.
type Alignment { partners: List<Size?>, has_other_words: Bool }

fn align(formatted: [Word], plain: [Word]) -> Alignment {
  var partners: List<Size?> = List.filled(formatted.size, none)
  var has_other_words = false, is_in_step = true, is_in_brackets = false
  for change in diff.items(formatted.map(word => key(word)), plain.map(word => key(word))) {
    match change {
      // Spacing lies between two words, so it's only comparable if the word before matched too.
      :same(at, partner) => {
        if is_in_step { partners[at] = partner }
        if is_in_brackets { has_other_words = true }
      }
      :removed(at) => if not key(formatted[at]).is_empty() { has_other_words = true }
      :added(at) => {
        // A picture is described in brackets, as in "[image: my dog.jpg]". They have to close
        // before the versions' next shared word.
        if plain[at].text.starts_with("[") { is_in_brackets = true }
        if not is_in_brackets and not key(plain[at]).is_empty() { has_other_words = true }
        if plain[at].text.ends_with("]") { is_in_brackets = false }
      }
    }

    is_in_step = change is :same(_, _)
  }

  Alignment { partners, has_other_words: has_other_words or is_in_brackets }
}

// A word's letters and digits, without any link that follows them.
pub fn key(word: Word) -> List<Char> {
  text = if word.text.has(':') { word.text.cut('<').0 } else { word.text[..] }
  text.char_list().filter(char => unicode.is_letter(char) or unicode.is_digit(char))
}

// What a mail program did all through a message. A difference that fits a habit isn't in doubt.
type Habits { formatted_loses_breaks: Bool, formatted_pads: Bool, plain_pads: Bool }

type Pair { formatted: read Word, plain: read Word }

fn Habits.of(
  formatted: [Word],
  plain: [Word],
  partners: [Size?],
  was_wide_row_added: Bool,
) -> Habits {
  var pairs = List<Pair>()
  for at, partner in partners {
    if at > 0 and partner is some(other) {
      if was_wide_row_added and plain[other].is_past_wide_row { break }
      pairs.push(Pair { formatted: formatted[at], plain: plain[other] })
    }
  }

  Habits {
    formatted_loses_breaks: holds_for_most(pairs, pair => {
      if pair.plain.breaks > 0 and pair.plain.suspect is not :wrap {
        pair.formatted.breaks == 0
      } else {
        none
      }
    }),
    formatted_pads: holds_for_most(pairs, pair => pads(pair.formatted, pair.plain)),
    plain_pads: holds_for_most(pairs, pair => pads(pair.plain, pair.formatted)),
  }
}

// Says whether `word` is padded, or none unless the other version has a break with no gap there.
fn pads(word: Word, other: Word) -> Bool? {
  if other.breaks == 1 and word.breaks > 0 { word.suspect is :padding } else { none }
}

// The pairs that `test` answers with none don't count.
fn holds_for_most(pairs: [Pair], test: fn(Pair) -> Bool?) -> Bool {
  answers = pairs.filter_map(test)
  2 * answers.count(answer => answer) > answers.size
}

// Decides the spacing before one word.
fn settle(formatted: Word, plain: Word, habits: Habits) -> Word {
  claim result.text == formatted.text

  // Where the versions agree, so does the result.
  claim if formatted.breaks == plain.breaks { result.breaks == plain.breaks }

  // A break that the poet could see on screen is never removed.
  claim if formatted.breaks > 0 { result.breaks > 0 }

  if formatted.breaks == 0 and habits.formatted_loses_breaks {
    return Word { ..plain, text: formatted.text }
  }

  if formatted.breaks == 0 and plain.breaks > 0 {
    return if plain.suspect is :wrap { formatted } else { doubted(formatted, :break_dropped) }
  }

  if formatted.breaks > 0 and plain.breaks == 0 { return doubted(formatted, :break_kept) }

  word = Word { ..formatted, spaces: typed_spaces(formatted.spaces, plain.spaces) }
  match (formatted.breaks > 1, plain.breaks > 1) {
    (true, false) if habits.formatted_pads and formatted.suspect is :padding => Word {
      ..word,
      breaks: 1,
      suspect: none,
    }
    (true, false) => doubted(word, :gap_kept)
    (false, true) if not habits.plain_pads => doubted(word, :gap_dropped)
    else => word
  }
}

// HTML shrinks a run of ordinary spaces to one, or to none at the start of a line. A single space
// in the plain version shows nothing, since mail programs add those.
fn typed_spaces(formatted: Size, plain: Size) -> Size {
  if formatted <= 1 and plain > 1 { plain } else { formatted }
}

fn doubted(word: Word, doubt: Doubt) -> Word { Word { ..word, doubts: word.doubts + [doubt] } }
