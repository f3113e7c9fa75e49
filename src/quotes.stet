// Separates what a student wrote from the quoted mail and the signature that their program
// appended.
import ./envelopes { Origin }
import ./lines { Line }
import ./words { Word }
import ./wraps

pub data Parts { own: List<Word>, appended: List<Word> }

pub fn split(sent: [Word], origin: Origin) -> Parts {
  claim is_permutation(result.own + result.appended, sent)

  // The student's own words stay in their order.
  claim result.own == own_words(sent, marked_words(sent, origin), sent.size)

  marked = marked_words(sent, origin)
  var parts = Parts { own: [], appended: [] }
  for at, word in sent {
    invariant parts.own == own_words(sent, marked, at)

    if word.appended is not none or marked[at] {
      parts.appended.push(word)
    } else {
      parts.own.push(word)
    }
  }

  parts
}

// Those of the first `count` words that are neither appended nor quoted.
spec fn own_words(sent: [Word], is_quoted: [Bool], count: Int) -> [Word] {
  range_list(0, count)
    .filter(at => sent[at].appended is none and not is_quoted[at])
    .map(at => sent[at])
}

// Says of each word whether it's in quoted mail, which a signature isn't.
pub fn quoted_mail(sent: [Word], origin: Origin) -> List<Bool> {
  unsigned = sent.map(word => if word.appended is :signature {
    Word { ..word, appended: none }
  } else {
    word
  })

  marked = marked_words(unsigned, origin)
  List.filled_by(sent.size, at => marked[at] or sent[at].appended is :quotation)
}

// Says of each word whether the text itself shows that it's quoted.
fn marked_words(sent: [Word], origin: Origin) -> List<Bool> {
  all = lines.split(sent)
  var is_quoted = List.filled(all.size, false), has_quotation = origin.is_reply
  for at, line in all {
    if starts_copied_message(all[at..], is_expected: origin.is_reply or origin.is_forward) {
      is_quoted[at..].fill(true)
      break
    }

    // A poem's lines may begin with ">" too, so that alone doesn't make a quotation.
    has_mark = line.indent() == 0 and line.words[0].text.starts_with(">")
    if (has_mark or line.words[0].appended is not none) and at > 0 and not is_quoted[at - 1] {
      size = attribution_size(all[..at])
      is_quoted[at - size..at].fill(true)
      if size > 0 { has_quotation = true }
    }

    is_quoted[at] = line.words[0].appended is not none or (has_mark and has_quotation)
  }

  var marked = List<Bool>()
  for at, line in all { marked.grow_by(line.words.size, is_quoted[at]) }
  marked
}

// Counts the lines at the end that say "On Monday, Ms. Lee <lee@school.example> wrote:", in any
// language. It's often wrapped.
fn attribution_size(before: [Line]) -> Size {
  last = before[before.size - 1]
  if not last.text().ends_with(":") { return 0 }
  follows_date =
    before.size > 1 and before[before.size - 2].text().bytes.any(byte => byte.is_digit())
  if follows_date and wraps.may_be_joined(last.words[0]) { return 2 }
  if last.text().ends_with(" wrote:") or last.text().has('@') { 1 } else { 0 }
}

// Outlook doesn't mark the message that it quotes, and nor does a forward. It runs to the end.
// A poem may say "From:" and "Date:" too, so where no copy is expected, those need an address.
fn starts_copied_message(rest: [Line], is_expected: Bool) -> Bool {
  text = rest[0].text()
  banner = text.trim_chars("-").trim().lower_ascii()
  if text.starts_with("--") and banner is "original message" | "forwarded message" { return true }
  headers = if text.starts_with("___") { rest[1..] } else { rest }
  headers is [first, second, ..]
    and first.words[0].text == "From:"
    and second.words[0].text is "Sent:" | "Date:"
    and (is_expected or first.text().has('@'))
}
