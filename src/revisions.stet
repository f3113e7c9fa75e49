// Chooses each poem's latest revision, and tells a revision from a remark.
part choosing, drafts, lost_lines

import ./doubts { Query }
import ./envelopes { time_order }
import ./phrases
import ./submissions { Submission }

pub data Replaced { submission: Submission, by_message: Size }

// `left_out` has the numbers of the messages that were dropped, or turned out to be remarks.
pub data Selection { poems: List<Submission>, replaced: List<Replaced>, left_out: Set<Size> }

pub fn select(sent: [Submission]) -> Selection {
  proved require have_own_numbers(sent)

  // Each poem is printed, replaced or left out, and nothing else is printed.
  claim every each in sent { each.lines.is_empty() or has_place(result, each) }
  claim every poem in result.poems {
    poem.lines.size > 0
      and not result.left_out.has(poem.number)
      and any each in sent { is_copy_of(poem, each) }
  }

  // A dropped message is left out, so it's never printed and replaces nothing.
  claim every each in sent {
    if each.is_dropped and each.lines.size > 0 { result.left_out.has(each.number) }
  }

  // A poem isn't printed if a later message revises it, unless an answer keeps it.
  claim every earlier in sent {
    every later in sent {
      if later.lines.size > 0
          and not later.is_dropped
          and comes_after(later, earlier)
          and not earlier.is_kept
          and is_printed(result, earlier.number) {
        not is_revision(Draft.of(later), Draft.of(earlier))
      }
    }
  }

  // Only a later poem from the same address replaces one, and only by its wording or its title.
  claim every old_draft in result.replaced {
    any earlier in sent {
      any later in sent {
        earlier.number == old_draft.submission.number
          and later.number == old_draft.by_message
          and is_followed_by(earlier, later)
          and not result.left_out.has(later.number)
          and may_replace(Draft.of(later), Draft.of(earlier))
      }
    }
  }

  // Only a reply with no title is a remark, and only if it's very short or comes after a poem from
  // the same address.
  claim every each in sent {
    if result.left_out.has(each.number) and not each.is_dropped {
      each.is_reply
        and each.title is none
        and (each.is_short_reply() or any earlier in sent { is_followed_by(earlier, each) })
    }
  }

  claim notes_lost_lines(result)

  // A poem that an answer keeps is always printed.
  claim every each in sent {
    if each.is_kept and not each.is_dropped and each.lines.size > 0 {
      is_printed(result, each.number)
    }
  }

  choose(in_order_of_time(sent))
}

pub spec fn has_place(selection: Selection, sent: Submission) -> Bool {
  selection.left_out.has(sent.number)
    or is_replaced(selection, sent.number)
    or any poem in selection.poems { is_copy_of(poem, sent) }
}

pub spec fn is_replaced(selection: Selection, number: Int) -> Bool {
  any old_draft in selection.replaced { old_draft.submission.number == number }
}

spec fn is_printed(selection: Selection, number: Int) -> Bool {
  any poem in selection.poems { poem.number == number }
}

spec fn has_same_sender(first: Submission, second: Submission) -> Bool {
  first.address.size > 0 and first.address == second.address
}

pub spec fn have_own_numbers(sent: [Submission]) -> Bool {
  every at in 0..sent.size {
    every other in 0..at { sent[other].number != sent[at].number }
  }
}

// A poem may gain a title and slips, and nothing else.
pub spec fn is_copy_of(poem: Submission, sent: Submission) -> Bool {
  poem.number == sent.number
    and poem.poet == sent.poet
    and poem.lines == sent.lines
    and poem.settled == sent.settled
    and poem.is_ok == sent.is_ok
    and poem.is_dropped == sent.is_dropped
    and (sent.title is none or poem.title == sent.title)
    and every query in sent.queries { poem.queries.has(query) }
}

spec fn comes_after(later: Submission, earlier: Submission) -> Bool {
  if later.time == earlier.time { return later.number > earlier.number }
  later.time is some(time)
    and (earlier.time is none or (earlier.time is some(before) and time > before))
}

spec fn is_followed_by(earlier: Submission, later: Submission) -> Bool {
  earlier.lines.size > 0
    and later.lines.size > 0
    and has_same_sender(earlier, later)
    and comes_after(later, earlier)
}

// The rule in NOTES.md, for poems that have their own titles.
spec fn is_revision(later: Draft, earlier: Draft) -> Bool {
  common = pairs_kept(later.word_pairs, earlier.word_pairs)
  by_words =
    common > 0 and 2 * common >= earlier.word_pairs.size and 4 * common >= later.word_pairs.size
  by_title = later.title.size > 0
    and later.title == earlier.title
    and phrases.names_agree(later.poet, earlier.poet)
    and 2 * later.word_count >= earlier.word_count
  later.address.size > 0
    and later.address == earlier.address
    and not is_too_short(later, earlier)
    and (by_words or by_title)
}

spec fn is_too_short(later: Draft, earlier: Draft) -> Bool {
  later.is_short_reply and earlier.line_count > 2
}

// A reply with no title has to keep half of the wording, and so does another poet's poem. A poem
// with no title may have inherited one.
spec fn may_replace(later: Draft, earlier: Draft) -> Bool {
  if earlier.is_kept or is_too_short(later, earlier) { return false }
  (keeps_half(later, earlier) and pairs_kept(later.word_pairs, earlier.word_pairs) > 0)
    or (not later.is_untitled_reply
      and phrases.names_agree(later.poet, earlier.poet)
      and 2 * later.word_count >= earlier.word_count
      and (earlier.title.size == 0
        or earlier.title == later.title
        or earlier.title == later.subject_title))
}

fn in_order_of_time(sent: [Submission]) -> List<Submission> {
  proved require have_own_numbers(sent)
  claim have_own_numbers(result)
  claim every each in result {
    each.lines.size > 0 and any other in sent { identical(each, other) }
  }

  claim every each in sent {
    if each.lines.size > 0 {
      any other in result { identical(each, other) }
    }
  }

  claim every at in 0..result.size {
    every before in 0..at { comes_after(result[at], result[before]) }
  }

  // A tie goes to the later one in the mailbox.
  sent
    .filter(each => not each.lines.is_empty())
    .sorted_by(each => (time_order(each.time), each.number))
}
