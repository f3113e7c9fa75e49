// Keeps each poem's latest revision, and tells a revision from a remark.
import ./doubts { Query }
import ./phrases
import ./submissions { Submission }

pub data Replaced { submission: Submission, by_message: Size }

// `remarks` has the numbers of the messages that turned out not to be poems.
pub data Selection { poems: List<Submission>, replaced: List<Replaced>, remarks: Set<Size> }

type Remark { number: Size, reply: Draft, drafts_before: Size }

// The poems that aren't remarks, in order of time, with a draft for each. `places` has their
// positions among all the messages.
type Sifted {
  poems: List<Submission>,
  drafts: List<Draft>,
  places: ProofOnly<List<Size>>,
  remarks: List<Remark>,
}

pub fn select(sent: [Submission]) -> Selection {
  proved require have_own_numbers(sent)

  // Each poem is printed, replaced or taken as a remark, and nothing else is printed.
  claim every each in sent { each.lines.is_empty() or has_place(result, each) }
  claim every poem in result.poems {
    poem.lines.size > 0
      and not result.remarks.has(poem.number)
      and any each in sent { is_copy_of(poem, each) }
  }

  // A poem isn't printed if a later message revises it.
  claim every earlier in sent {
    every later in sent {
      if later.lines.size > 0
          and comes_after(later, earlier)
          and is_printed(result, earlier.number) {
        not is_revision(Draft.of(later), Draft.of(earlier))
      }
    }
  }

  // Only a later poem from the same address replaces one, and only by its wording or its title.
  claim every old_draft in result.replaced {
    any earlier in sent {
      any later in sent {
        earlier.number == old_draft.submission.number
          and later.number == old_draft.by_message
          and is_followed_by(earlier, later)
          and not result.remarks.has(later.number)
          and may_replace(Draft.of(later), Draft.of(earlier))
      }
    }
  }

  // Only a reply with no title is a remark, and only after a poem from the same address.
  claim every each in sent {
    if result.remarks.has(each.number) {
      each.is_reply and each.title is none and any earlier in sent { is_followed_by(earlier, each) }
    }
  }

  ordered = in_order_of_time(sent)
  selection = choose(ordered)

  selection
}

// The claims are those of `select`, with positions in place of times.
fn choose(ordered: [Submission]) -> Selection {
  proved require have_own_numbers(ordered)
  claim every at in 0..ordered.size { has_place(result, ordered[at]) }
  claim every poem in result.poems {
    not result.remarks.has(poem.number)
      and any at in 0..ordered.size { is_copy_of(poem, ordered[at]) }
  }

  claim every later in 0..ordered.size {
    every earlier in 0..later {
      if is_printed(result, ordered[earlier].number) {
        not is_revision(Draft.of(ordered[later]), Draft.of(ordered[earlier]))
      }
    }
  }

  claim every old_draft in result.replaced {
    any later in 0..ordered.size {
      any earlier in 0..later {
        ordered[earlier].number == old_draft.submission.number
          and ordered[later].number == old_draft.by_message
          and has_same_sender(ordered[earlier], ordered[later])
          and not result.remarks.has(ordered[later].number)
          and may_replace(Draft.of(ordered[later]), Draft.of(ordered[earlier]))
      }
    }
  }

  claim every each in ordered { Draft.of(each) returns _ }
  claim every number in result.remarks {
    any each in ordered { each.number == number }
  }

  claim every at, each in ordered {
    if result.remarks.has(each.number) {
      each.is_reply
        and each.title is none
        and any earlier in 0..at { has_same_sender(ordered[earlier], each) }
    }
  }

  sifted = sift(ordered)
  spec places = sifted.places
  successors = find_successors(sifted.drafts)
  var poems = take sifted.poems
  add_slips(edit poems, sifted.drafts, successors, sifted.remarks)
  prove every at, place in places { is_copy_of(poems[at], ordered[place]) }
  remarks = Set.of(sifted.remarks.map(remark => remark.number))
  prove every at in 0..ordered.size { remarks.has(ordered[at].number) == not places.has(at) }
  selection = divide(poems, successors, remarks)
  prove every place in places { has_place(selection, ordered[place]) }
  prove every at, place in places {
    if is_printed(selection, ordered[place].number) { successors[at] is none }
  }

  prove every at in 0..ordered.size {
    if is_printed(selection, ordered[at].number) { places.has(at) }
  }

  prove every later in 0..places.size {
    every earlier in 0..later {
      if successors[earlier] is none {
        not is_revision(Draft.of(ordered[places[later]]), Draft.of(ordered[places[earlier]]))
      }
    }
  }

  prove every at, place in places {
    if successors[at] is some(next) {
      place < places[next]
        and has_same_sender(ordered[place], ordered[places[next]])
        and not remarks.has(ordered[places[next]].number)
        and may_replace(Draft.of(ordered[places[next]]), Draft.of(ordered[place]))
    }
  }

  selection
}

fn divide(poems: [Submission], successors: [Size?], remarks: Set<Size>) -> Selection {
  require successors.size == poems.size
  claim identical(result.remarks, remarks)
  claim every at, poem in poems {
    if successors[at] is none {
      any kept in result.poems { identical(kept, poem) }
    } else {
      is_replaced(result, poem.number)
    }
  }

  claim every kept in result.poems {
    any at, poem in poems { identical(kept, poem) and successors[at] is none }
  }

  claim every old_draft in result.replaced {
    any at, poem in poems {
      old_draft.submission.number == poem.number
        and successors[at] is some(next)
        and next < poems.size
        and old_draft.by_message == poems[next].number
    }
  }

  var selection = Selection { poems: [], replaced: [], remarks }
  for at, poem in poems {
    if successors[at] is some(next) {
      selection.replaced.push(Replaced { submission: poem, by_message: poems[next].number })
    } else {
      selection.poems.push(poem)
    }
  }

  selection
}

pub spec fn has_place(selection: Selection, sent: Submission) -> Bool {
  selection.remarks.has(sent.number)
    or is_replaced(selection, sent.number)
    or any poem in selection.poems { is_copy_of(poem, sent) }
}

pub spec fn is_replaced(selection: Selection, number: Int) -> Bool {
  any old_draft in selection.replaced { old_draft.submission.number == number }
}

spec fn is_printed(selection: Selection, number: Int) -> Bool {
  any poem in selection.poems { poem.number == number }
}

spec fn has_same_sender(first: Submission, second: Submission) -> Bool {
  first.address.size > 0 and first.address == second.address
}

pub spec fn have_own_numbers(sent: [Submission]) -> Bool {
  every at in 0..sent.size {
    every other in 0..at { sent[other].number != sent[at].number }
  }
}

// A poem may gain a title and slips, and nothing else.
pub spec fn is_copy_of(poem: Submission, sent: Submission) -> Bool {
  poem.number == sent.number
    and poem.poet == sent.poet
    and poem.lines == sent.lines
    and (sent.title is none or poem.title == sent.title)
    and every query in sent.queries { poem.queries.has(query) }
}

spec fn comes_after(later: Submission, earlier: Submission) -> Bool {
  if later.time == earlier.time { return later.number > earlier.number }
  later.time is some(time)
    and (earlier.time is none or (earlier.time is some(before) and time > before))
}

spec fn is_followed_by(earlier: Submission, later: Submission) -> Bool {
  earlier.lines.size > 0
    and later.lines.size > 0
    and has_same_sender(earlier, later)
    and comes_after(later, earlier)
}

// The rule in NOTES.md, for poems that have their own titles.
spec fn is_revision(later: Draft, earlier: Draft) -> Bool {
  common = pairs_kept(later.word_pairs, earlier.word_pairs)
  by_words =
    common > 0 and 2 * common >= earlier.word_pairs.size and 4 * common >= later.word_pairs.size
  by_title = later.title.size > 0
    and later.title == earlier.title
    and 2 * later.word_count >= earlier.word_count
  later.address.size > 0 and later.address == earlier.address and (by_words or by_title)
}

// A reply with no title has to keep half of the wording. A poem with no title may have inherited
// one.
spec fn may_replace(later: Draft, earlier: Draft) -> Bool {
  (keeps_half(later, earlier) and pairs_kept(later.word_pairs, earlier.word_pairs) > 0)
    or (not later.is_untitled_reply
      and 2 * later.word_count >= earlier.word_count
      and (earlier.title.size == 0
        or earlier.title == later.title
        or earlier.title == later.subject_title))
}

fn in_order_of_time(sent: [Submission]) -> List<Submission> {
  proved require have_own_numbers(sent)
  claim have_own_numbers(result)
  claim every each in result {
    each.lines.size > 0 and any other in sent { identical(each, other) }
  }

  claim every each in sent {
    if each.lines.size > 0 {
      any other in result { identical(each, other) }
    }
  }

  claim every at in 0..result.size {
    every before in 0..at { comes_after(result[at], result[before]) }
  }

  sent.filter(each => not each.lines.is_empty()).sorted_by(each => order(each))
}

fn sift(ordered: [Submission]) -> Sifted {
  proved require have_own_numbers(ordered)
  claim is_sifted(result, ordered, ordered.size)
  claim every each in ordered { Draft.of(each) returns _ }
  claim every at, place in result.places {
    is_compared_as(result.drafts[at], Draft.of(ordered[place]))
  }

  // A remark revises none of the poems before it.
  claim every later in 0..ordered.size {
    every at, place in result.places {
      if place < later and not result.places.has(later) {
        not is_revision(Draft.of(ordered[later]), result.drafts[at])
      }
    }
  }

  var sifted = Sifted { poems: [], drafts: [], places: proof_only([]), remarks: [] }
  for done, each in ordered {
    invariant is_sifted(sifted, ordered, done)
    invariant every at in 0..done { Draft.of(ordered[at]) returns _ }
    invariant every at, place in sifted.places {
      is_compared_as(sifted.drafts[at], Draft.of(ordered[place]))
    }

    invariant every later in 0..done {
      every at, place in sifted.places {
        if place < later and not sifted.places.has(later) {
          not is_revision(Draft.of(ordered[later]), sifted.drafts[at])
        }
      }
    }

    draft = Draft.of(each)
    if is_remark(draft, sifted.drafts) {
      prove every earlier in sifted.drafts { not is_revision(draft, earlier) }
      sifted.remarks.push(Remark {
        number: each.number,
        reply: draft,
        drafts_before: sifted.drafts.size,
      })
    } else {
      title = each.title else inherited_title(draft, sifted.drafts, sifted.poems)
      sifted.drafts.push(Draft { ..draft, printed_title: title_key(title) })
      sifted.poems.push(Submission { ..each, title })
      sifted.places = proof_only(sifted.places + [done])
    }
  }

  sifted
}

// Each of the first `done` messages is either among the poems or among the remarks.
spec fn is_sifted(sifted: Sifted, ordered: [Submission], done: Int) -> Bool {
  places = sifted.places
  done <= ordered.size
    and sifted.poems.size == places.size
    and sifted.drafts.size == places.size
    and (every remark in sifted.remarks {
      any each in ordered { each.number == remark.number }
    })
    and (every at, place in places {
      0 <= place < done
        and is_copy_of(sifted.poems[at], ordered[place])
        and sifted.drafts[at].address == ordered[place].address
    })
    and (every at in 0..places.size {
      every before in 0..at { places[before] < places[at] }
    })
    and (every at in 0..ordered.size {
      (any remark in sifted.remarks { remark.number == ordered[at].number })
        == (at < done and not places.has(at))
    })
    and every at in 0..done {
      places.has(at)
        or (ordered[at].is_reply
          and ordered[at].title is none
          and ordered[at].address.size > 0
          and any before in 0..at { ordered[before].address == ordered[at].address })
    }
}

spec fn is_compared_as(draft: Draft, own: Draft) -> Bool {
  draft.address == own.address
    and draft.title == own.title
    and draft.subject_title == own.subject_title
    and (own.title.size == 0 or (draft.printed_title == own.title and not own.is_untitled_reply))
    and draft.is_untitled_reply == own.is_untitled_reply
    and draft.word_count == own.word_count
    and identical(draft.word_pairs, own.word_pairs)
}

fn add_slips(
  edit poems: List<Submission>,
  drafts: [Draft],
  successors: [Size?],
  remarks: [Remark],
) {
  claim poems.size == (old poems).size
  claim every at in 0..poems.size { is_copy_of(poems[at], (old poems)[at]) }

  latest = latest_revisions(successors)
  for remark in remarks {
    for at, draft in drafts[..remark.drafts_before] {
      if follows(remark.reply, draft) { poems[latest[at]].remarks.add(remark.number) }
    }
  }

  for at, successor in successors {
    if successor is some(next) {
      if query_for(drafts[next], drafts[at]) is some(query) {
        poems[next].queries.push_unique(query)
      }
    } else if has_namesake(drafts, successors, at) {
      poems[at].queries.push(:both_kept)
    }
  }
}

// A message with no date counts as the oldest, and a tie goes to the later one in the mailbox.
fn order(poem: Submission) -> (Bool, Moment, Size) {
  (poem.time is not none, poem.time else Moment.epoch(), poem.number)
}

// What's compared of a poem. Its titles are keys, which are empty if there's no title.
type Draft {
  address: Text,
  time: Moment?,
  title: Text,
  printed_title: Text = "",  // Its own, or else its draft's.
  subject_title: Text,
  thread: Text?,
  is_reply: Bool,
  is_untitled_reply: Bool,
  word_count: Size,
  word_pairs: Set<Text>,
}

fn Draft.of(poem: Submission) -> Draft {
  claim result.address == poem.address
  claim result.is_untitled_reply == (poem.is_reply and poem.title is none)
  claim result.title.is_empty() or poem.title is not none

  keys = poem.lines.flat_map(line => phrases.keys(line.text()))
  var word_pairs = Set<Text>()
  for at, key in keys { word_pairs.add("{keys.get(at - 1) else ""} {key}") }
  Draft {
    address: poem.address,
    time: poem.time,
    title: title_key(poem.title),
    subject_title: title_key(poem.subject_title),
    thread: poem.thread,
    is_reply: poem.is_reply,
    is_untitled_reply: poem.is_reply and poem.title is none,
    word_count: keys.size,
    word_pairs,
  }
}

// Two poems that are both called "Untitled" or "Haiku" needn't be the same poem.
fn title_key(title: Str?) -> Text {
  key = phrases.key(title else return "")
  if key is "untitled" | "poem" | "haiku" | "sonnet" | "limerick" { "" } else { key }
}

// A revision with no title keeps that of the latest poem whose words it keeps. `drafts` has a draft
// for each of the earlier `poems`.
fn inherited_title(revision: Draft, drafts: [Draft], poems: [Submission]) -> Text? {
  for at, poem in reverse poems {
    if poem.title is not none and keeps_words(revision, drafts[at]) { return poem.title }
  }

  none
}

fn keeps_words(later: Draft, earlier: Draft) -> Bool {
  is_same_poet(later, earlier) and resembles(later, earlier)
}

// `earlier` has all the poems that came before, even those that have been replaced since.
fn is_remark(reply: Draft, earlier: [Draft]) -> Bool {
  reply.is_untitled_reply
    and earlier.any(poem => follows(reply, poem))
    and not earlier.any(poem => keeps_words(reply, poem))
}

// A poem that came as a reply may have the teacher's subject, as the poet's next poem will.
fn follows(reply: Draft, poem: Draft) -> Bool {
  is_same_poet(reply, poem)
    and (keeps_title(reply, poem) or (not poem.is_reply and reply.thread == poem.thread))
}

// Returns the position of the draft that replaces each one, if any does. They're in order of time.
fn find_successors(drafts: [Draft]) -> List<Size?> {
  claim result.size == drafts.size

  // A draft is kept only if no later one revises it.
  claim every at in 0..drafts.size {
    if result[at] is none {
      every later in at + 1..drafts.size { not revises(drafts[later], drafts[at]) }
    }
  }

  // Only a later message from the same address displaces a poem, so a poet's last is always kept.
  claim every at in 0..drafts.size {
    if result[at] is some(next) {
      at < next < drafts.size
        and drafts[next].address == drafts[at].address
        and not drafts[at].address.is_empty()
    }
  }

  // A reply with no title of its own never displaces a poem unless it keeps half of its wording.
  claim every at in 0..drafts.size {
    if result[at] is some(next) and drafts[next].is_untitled_reply {
      keeps_half(drafts[next], drafts[at])
    }
  }

  List.filled_by(drafts.size, at => {
    at + 1 + try drafts[at + 1..].find_where(later => revises(later, drafts[at]))
  })
}

spec fn keeps_half(later: Draft, earlier: Draft) -> Bool {
  2 * pairs_kept(later.word_pairs, earlier.word_pairs) >= earlier.word_pairs.size
}

spec fn pairs_kept(later: Set<Text>, earlier: Set<Text>) -> Int {
  earlier.count(pair => later.has(pair))
}

// Returns the position of each draft's latest revision, which is its own if it's kept.
fn latest_revisions(successors: [Size?]) -> List<Size> {
  var latest: List<Size> = List.filled_by(successors.size, at => at)
  for at, successor in reverse successors {
    if successor is some(next) { latest[at] = latest[next] }
  }

  latest
}

// A fragment under the same title is likelier to be a correction or a remark than the whole poem.
// A reply's subject names a poem whatever the reply says, so it doesn't make that a rewrite.
fn revises(later: Draft, earlier: Draft) -> Bool {
  is_same_poet(later, earlier)
    and (resembles(later, earlier)
      or (not later.is_untitled_reply
        and keeps_title(later, earlier)
        and 2 * later.word_count >= earlier.word_count))
}

fn is_same_poet(first: Draft, second: Draft) -> Bool {
  not first.address.is_empty() and first.address == second.address
}

// A revision keeps half of its draft, and may grow to several times the length. Pairs of
// neighboring words are compared, since unrelated poems share many single words.
fn resembles(later: Draft, earlier: Draft) -> Bool {
  claim if result { keeps_half(later, earlier) }

  common = earlier.word_pairs.count(pair => later.word_pairs.has(pair))
  common > 0 and 2 * common >= earlier.word_pairs.size and 4 * common >= later.word_pairs.size
}

// A reply has no title of its own, but its subject may name the poem that it follows.
fn keeps_title(later: Draft, earlier: Draft) -> Bool {
  not earlier.printed_title.is_empty()
    and earlier.printed_title
      == if later.title.is_empty() { later.subject_title[..] } else { later.title[..] }
}

fn query_for(later: Draft, earlier: Draft) -> Query? {
  if not resembles(later, earlier) { return :rewritten }
  if not later.title.is_empty() and not earlier.title.is_empty() and later.title != earlier.title {
    return :retitled
  }

  if earlier.time is none or earlier.time == later.time { :order_unknown } else { none }
}

// Says whether an earlier poem that's also kept has this one's poet, and its title or subject.
fn has_namesake(drafts: [Draft], successors: [Size?], at: Size) -> Bool {
  later = drafts[at]
  for before, earlier in drafts[..at] {
    if successors[before] is not none or not is_same_poet(later, earlier) { continue }
    shares_subject =
      not later.subject_title.is_empty() and later.subject_title == earlier.subject_title
    if shares_subject or keeps_title(later, earlier) { return true }
  }

  false
}
