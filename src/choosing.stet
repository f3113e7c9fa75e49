// Chooses among poems that are in order of time.
part of revisions

type Remark { number: Size, reply: Draft, drafts_before: Size }

// The poems, dropped or not, in order of time and with a draft for each. `places` has their
// positions among all the messages, of which the rest are remarks.
type Sifted {
  poems: List<Submission>,
  drafts: List<Draft>,
  places: ProofOnly<List<Size>>,
  remarks: List<Remark>,
  remark_numbers: Set<Size>,
}

// The claims are those of `select`, with positions in place of times.
fn choose(ordered: [Submission]) -> Selection {
  proved require have_own_numbers(ordered)
  claim every at in 0..ordered.size { has_place(result, ordered[at]) }
  claim every poem in result.poems {
    not result.left_out.has(poem.number)
      and any at in 0..ordered.size { is_copy_of(poem, ordered[at]) }
  }

  claim every later in 0..ordered.size {
    every earlier in 0..later {
      if is_printed(result, ordered[earlier].number)
          and not ordered[earlier].is_kept
          and not ordered[later].is_dropped {
        not is_revision(Draft.of(ordered[later]), Draft.of(ordered[earlier]))
      }
    }
  }

  claim every old_draft in result.replaced {
    any later in 0..ordered.size {
      any earlier in 0..later {
        ordered[earlier].number == old_draft.submission.number
          and ordered[later].number == old_draft.by_message
          and has_same_sender(ordered[earlier], ordered[later])
          and not result.left_out.has(ordered[later].number)
          and may_replace(Draft.of(ordered[later]), Draft.of(ordered[earlier]))
      }
    }
  }

  claim notes_lost_lines(result)
  claim every each in ordered {
    if each.is_dropped {
      result.left_out.has(each.number)
    } else {
      not each.is_kept or is_printed(result, each.number)
    }
  }

  claim every each in ordered { Draft.of(each) returns _ }
  claim every number in result.left_out {
    any each in ordered { each.number == number }
  }

  claim every at, each in ordered {
    if result.left_out.has(each.number) and not each.is_dropped {
      each.is_reply
        and each.title is none
        and not each.is_kept
        and (each.is_short_reply()
          or any earlier in 0..at { has_same_sender(ordered[earlier], each) })
    }
  }

  sifted = sift(ordered)
  spec places = sifted.places
  successors = find_successors(sifted.drafts)
  var poems = take sifted.poems
  latest = latest_revisions(successors)
  note_remarks(edit poems, sifted.drafts, latest, sifted.remarks)
  add_queries(edit poems, sifted.drafts, successors, latest)
  note_longer_drafts(edit poems, successors)
  prove every at, place in places { is_copy_of(poems[at], ordered[place]) }
  selection = divide(poems, successors, take sifted.remark_numbers)
  prove every at in 0..ordered.size {
    selection.left_out.has(ordered[at].number) == (ordered[at].is_dropped or not places.has(at))
  }

  prove every place in places { has_place(selection, ordered[place]) }
  prove every at, place in places {
    if is_printed(selection, ordered[place].number) {
      successors[at] is none and not ordered[place].is_dropped
    }
  }

  prove every at in 0..ordered.size {
    if is_printed(selection, ordered[at].number) { places.has(at) }
  }

  prove every later in 0..places.size {
    every earlier in 0..later {
      if successors[earlier] is none
          and not ordered[places[earlier]].is_kept
          and not ordered[places[earlier]].is_dropped
          and not ordered[places[later]].is_dropped {
        not is_revision(Draft.of(ordered[places[later]]), Draft.of(ordered[places[earlier]]))
      }
    }
  }

  prove every later in 0..ordered.size {
    every at, place in places {
      if place < later
          and successors[at] is none
          and not ordered[place].is_kept
          and not ordered[place].is_dropped
          and not ordered[later].is_dropped {
        not is_revision(Draft.of(ordered[later]), Draft.of(ordered[place]))
      }
    }
  } by {
    cases places.has(later)
  }

  prove every at, place in places {
    if successors[at] is some(next) {
      place < places[next]
        and has_same_sender(ordered[place], ordered[places[next]])
        and not selection.left_out.has(ordered[places[next]].number)
        and may_replace(Draft.of(ordered[places[next]]), Draft.of(ordered[place]))
    }
  }

  selection
}

// Tells the poems from the remarks, and gives each revision its title.
fn sift(ordered: [Submission]) -> Sifted {
  proved require have_own_numbers(ordered)
  claim is_sifted(result, ordered, ordered.size)
  claim every each in ordered { Draft.of(each) returns _ }
  claim every at, place in result.places {
    is_compared_as(result.drafts[at], Draft.of(ordered[place]))
  }

  // A remark revises none of the poems before it.
  claim every later in 0..ordered.size {
    every at, place in result.places {
      if place < later and not result.places.has(later) {
        not is_revision(Draft.of(ordered[later]), result.drafts[at])
      }
    }
  }

  var sifted = Sifted {
    poems: [],
    drafts: [],
    places: proof_only([]),
    remarks: [],
    remark_numbers: Set(),
  }

  for done, each in ordered {
    invariant is_sifted(sifted, ordered, done)
    invariant every at, place in sifted.places {
      is_compared_as(sifted.drafts[at], Draft.of(ordered[place]))
    }

    invariant every later in 0..done {
      every at, place in sifted.places {
        if place < later and not sifted.places.has(later) {
          not is_revision(Draft.of(ordered[later]), sifted.drafts[at])
        }
      }
    }

    draft = Draft.of(each)
    if is_remark(draft, sifted.drafts) {
      prove every earlier in sifted.drafts { not is_revision(draft, earlier) }
      prove each.is_short_reply()
        or any before in 0..done { has_same_sender(ordered[before], each) }
      sifted.remark_numbers.add(each.number)
      sifted.remarks.push(Remark {
        number: each.number,
        reply: draft,
        drafts_before: sifted.drafts.size,
      })
    } else {
      title = each.title else inherited_title(draft, sifted.drafts, sifted.poems)
      sifted.drafts.push(Draft { ..draft, printed_title: title_key(title) })
      sifted.poems.push(Submission { ..each, title })
      sifted.places = proof_only(sifted.places + [done])
    }
  }

  sifted
}

// Each of the first `done` messages is either a poem or a remark.
spec fn is_sifted(sifted: Sifted, ordered: [Submission], done: Int) -> Bool {
  places = sifted.places
  done <= ordered.size
    and sifted.poems.size == places.size
    and sifted.drafts.size == places.size
    and (every number in sifted.remark_numbers {
      any each in ordered { each.number == number }
    })
    and (every at, place in places {
      0 <= place < done
        and is_copy_of(sifted.poems[at], ordered[place])
        and sifted.drafts[at].address == ordered[place].address
    })
    and (every at in 0..places.size {
      every before in 0..at { places[before] < places[at] }
    })
    and (every at in 0..ordered.size {
      sifted.remark_numbers.has(ordered[at].number) == (at < done and not places.has(at))
    })
    and every at in 0..done {
      places.has(at)
        or (ordered[at].is_reply
          and ordered[at].title is none
          and not ordered[at].is_kept
          and (ordered[at].is_short_reply()
            or any before in 0..at { has_same_sender(ordered[before], ordered[at]) }))
    }
}

spec fn is_compared_as(draft: Draft, own: Draft) -> Bool {
  draft.address == own.address
    and draft.poet == own.poet
    and draft.title == own.title
    and draft.subject_title == own.subject_title
    and (own.title.size == 0 or (draft.printed_title == own.title and not own.is_untitled_reply))
    and draft.is_untitled_reply == own.is_untitled_reply
    and draft.is_short_reply == own.is_short_reply
    and draft.is_kept == own.is_kept
    and draft.is_dropped == own.is_dropped
    and draft.line_count == own.line_count
    and draft.word_count == own.word_count
    and identical(draft.word_pairs, own.word_pairs)
}

// A remark is noted on the latest revision of each poem that it follows.
fn note_remarks(edit poems: List<Submission>, drafts: [Draft], latest: [Size], remarks: [Remark]) {
  claim are_copies_of(poems, old poems)

  for remark in remarks {
    if remark.reply.is_short_reply or remark.reply.is_dropped { continue }
    for at, draft in drafts[..remark.drafts_before] {
      if follows(remark.reply, draft) { poems[latest[at]].remarks.add(remark.number) }
    }
  }
}

// Queries the guesses that were made in replacing a draft, or in printing two poems that are alike.
fn add_queries(edit poems: List<Submission>, drafts: [Draft], successors: [Size?], latest: [Size]) {
  claim are_copies_of(poems, old poems)

  for at, successor in successors {
    if successor is some(next) {
      for query in queries_for(drafts[at], drafts[next], drafts[latest[at]]) {
        poems[latest[at]].queries.push_unique(query)
      }
    } else if has_namesake(drafts, successors, at) {
      poems[at].queries.push(:both_printed)
    }
  }
}

spec fn are_copies_of(poems: [Submission], before: [Submission]) -> Bool {
  poems.size == before.size and every at in 0..poems.size { is_copy_of(poems[at], before[at]) }
}

// Each poem is left out with the remarks if it's dropped, and is otherwise replaced or printed.
fn divide(poems: [Submission], successors: [Size?], take remark_numbers: Set<Size>) -> Selection {
  require successors.size == poems.size
  claim every number: Size {
    result.left_out.has(number)
      == ((old remark_numbers).has(number)
        or any poem in poems { poem.is_dropped and poem.number == number })
  }

  claim every at, poem in poems {
    poem.is_dropped
      or if successors[at] is none {
        any printed in result.poems { identical(printed, poem) }
      } else {
        is_replaced(result, poem.number)
      }
  }

  claim every poem in result.poems { not poem.is_dropped }
  claim comes_from(result, poems, successors)
  claim if have_own_numbers(poems) and notes_longer_drafts(poems, successors) {
    notes_lost_lines(result)
  } by {
    lost_lines_are_noted(poems, successors, result)
  }

  var selection = Selection { poems: [], replaced: [], left_out: remark_numbers }
  for at, poem in poems {
    if poem.is_dropped {
      selection.left_out.add(poem.number)
    } else if successors[at] is some(next) {
      selection.replaced.push(Replaced { submission: poem, by_message: poems[next].number })
    } else {
      selection.poems.push(poem)
    }
  }

  selection
}

spec fn comes_from(selection: Selection, poems: [Submission], successors: [Size?]) -> Bool {
  successors.size == poems.size
    and (every printed in selection.poems {
      any at, poem in poems { identical(printed, poem) and successors[at] is none }
    })
    and every old_draft in selection.replaced {
      any at, poem in poems {
        identical(old_draft.submission, poem)
          and successors[at] is some(next)
          and next < poems.size
          and old_draft.by_message == poems[next].number
      }
    }
}
