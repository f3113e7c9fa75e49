// Finds the poems that have fewer lines than a draft that they replaced.
part of revisions

// The poems are in order of time, so a later draft's number takes the place of an earlier one's.
fn note_longer_drafts(edit poems: List<Submission>, successors: [Size?]) {
  proved require successors.size == poems.size and run_forward(successors)
  claim poems.size == (old poems).size
  claim every at in 0..poems.size { is_copy_of(poems[at], (old poems)[at]) }
  claim notes_longer_drafts(poems, successors)

  latest = latest_revisions(successors)
  for at, last in latest {
    invariant every done in 0..at { is_noted(poems[done], poems[latest[done]]) }

    if poems[at].lines.size > poems[last].lines.size { poems[last].longer_draft = poems[at].number }
  }
}

// Says whether the poem has fewer lines than a draft that it replaced, directly or through others.
pub spec fn has_lost_lines(selection: Selection, poem: Submission) -> Bool {
  any history: List<Size> {
    history.size > 0
      and leads_to(selection.replaced, history, poem.number)
      and selection.replaced[history[0]].submission.lines.size > poem.lines.size
  }
}

// Each draft at these positions was replaced by the next, and the last by the numbered message.
spec fn leads_to(replaced: [Replaced], history: [Size], number: Int) -> Bool {
  (every place in history { place < replaced.size }) and every at, place in history {
    replaced[place].by_message
      == if at + 1 < history.size { replaced[history[at + 1]].submission.number } else { number }
  }
}

pub spec fn notes_lost_lines(selection: Selection) -> Bool {
  every poem in selection.poems {
    if has_lost_lines(selection, poem) { poem.longer_draft is not none }
  }
}

// The same rule, with positions in place of message numbers.
spec fn notes_longer_drafts(poems: [Submission], successors: [Size?]) -> Bool {
  successors.size == poems.size
    and run_forward(successors)
    and every at, draft in poems { is_noted(draft, poems[last_revision(successors, at)]) }
}

spec fn is_noted(draft: Submission, printed: Submission) -> Bool {
  draft.lines.size <= printed.lines.size or printed.longer_draft is not none
}

spec fn run_forward(successors: [Size?]) -> Bool {
  every at, successor in successors {
    if successor is some(next) { at < next < successors.size }
  }
}

spec fn last_revision(successors: [Size?], at: Int) -> Int {
  claim if 0 <= at < successors.size { at <= result < successors.size }
  decreases successors.size - at

  if 0 <= at < successors.size and successors[at] is some(next) and at < next < successors.size {
    last_revision(successors, next)
  } else {
    at
  }
}

proof fn lost_lines_are_noted(poems: [Submission], successors: [Size?], selection: Selection) {
  require have_own_numbers(poems), notes_longer_drafts(poems, successors)
  require comes_from(selection, poems, successors)
  claim notes_lost_lines(selection)

  prove every history: List<Size> {
    every last in 0..poems.size {
      every at in 0..poems.size {
        if history.size > 0
            and successors[last] is none
            and leads_to(selection.replaced, history, poems[last].number)
            and selection.replaced[history[0]].submission.number == poems[at].number {
          last_revision(successors, at) == last
        }
      }
    }
  } by {
    history_ends_at_last(poems, successors, selection, history, 0, at, last)
  }
}

// `at` is the position among the poems of the draft at this `step` of the history.
proof fn history_ends_at_last(
  poems: [Submission],
  successors: [Size?],
  selection: Selection,
  history: [Size],
  step: Int,
  at: Int,
  last: Int,
) {
  require have_own_numbers(poems), run_forward(successors), comes_from(selection, poems, successors)
  require 0 <= step < history.size, 0 <= at < poems.size, 0 <= last < poems.size
  require successors[last] is none, leads_to(selection.replaced, history, poems[last].number)
  require selection.replaced[history[step]].submission.number == poems[at].number
  claim last_revision(successors, at) == last
  decreases history.size - step

  if step + 1 < history.size and successors[at] is some(next) {
    history_ends_at_last(poems, successors, selection, history, step + 1, next, last)
  }
}
