// Compares two poems, to tell a revision from a remark or from another poem.
part of revisions

// What's compared of a poem. Its titles are keys, which are empty if there's no title.
type Draft {
  address: Text,
  poet: Text,
  time: Moment?,
  received: Moment?,
  title: Text,
  printed_title: Text = "",  // Its own, or else its draft's.
  subject_title: Text,
  thread: Text?,
  is_reply: Bool,
  is_untitled_reply: Bool,
  is_short_reply: Bool,
  is_kept: Bool,
  is_dropped: Bool,
  line_count: Size,
  word_count: Size,
  word_pairs: Set<Text>,
}

fn Draft.of(poem: Submission) -> Draft {
  claim result.address == poem.address and result.poet == poem.poet
  claim result.is_kept == poem.is_kept and result.is_dropped == poem.is_dropped
  claim result.is_untitled_reply == (poem.is_reply and poem.title is none)
  claim result.is_short_reply == poem.is_short_reply() and result.line_count == poem.lines.size
  claim result.title.is_empty() or poem.title is not none

  keys = poem.lines.flat_map(line => phrases.keys(line.text()))
  var word_pairs = Set<Text>()
  for at, key in keys { word_pairs.add("{keys.get(at - 1) else ""} {key}") }
  Draft {
    address: poem.address,
    poet: poem.poet,
    time: poem.time,
    received: poem.received,
    title: title_key(poem.title),
    subject_title: title_key(poem.subject_title),
    thread: poem.thread,
    is_reply: poem.is_reply,
    is_untitled_reply: poem.is_reply and poem.title is none,
    is_short_reply: poem.is_short_reply(),
    is_kept: poem.is_kept,
    is_dropped: poem.is_dropped,
    line_count: poem.lines.size,
    word_count: keys.size,
    word_pairs,
  }
}

// Two poems that are both called "Untitled" or "Haiku" needn't be the same poem.
fn title_key(title: Str?) -> Text {
  key = phrases.key(title else return "")
  if key is "untitled" | "poem" | "haiku" | "sonnet" | "limerick" { "" } else { key }
}

// A dropped poem is nobody's draft or revision, and causes no slip. It still counts in `is_remark`,
// since dropping a poem doesn't change what a reply to it is.
fn neither_is_dropped(first: Draft, second: Draft) -> Bool {
  not first.is_dropped and not second.is_dropped
}

// A revision with no title keeps that of the latest poem whose words it keeps. `drafts` has a draft
// for each of the earlier `poems`.
fn inherited_title(revision: Draft, drafts: [Draft], poems: [Submission]) -> Text? {
  for at, poem in reverse poems {
    if poem.title is not none
        and neither_is_dropped(revision, drafts[at])
        and revises_by_words(revision, drafts[at]) {
      return poem.title
    }
  }

  none
}

const most_lines_for_short_reply = 2

// A very short reply may only be quoting a longer poem.
fn revises_by_words(later: Draft, earlier: Draft) -> Bool {
  shares_address(later, earlier)
    and (not later.is_short_reply or earlier.line_count <= most_lines_for_short_reply)
    and resembles(later, earlier)
}

// `earlier` has the poems that came before, even those that are dropped or have been replaced
// since.
fn is_remark(reply: Draft, earlier: [Draft]) -> Bool {
  claim if result and reply.title.size == 0 {
    every poem in earlier { not is_revision(reply, poem) }
  }

  reply.is_untitled_reply
    and not reply.is_kept
    and (reply.is_short_reply or earlier.any(poem => follows(reply, poem)))
    and not earlier.any(poem => revises_by_words(reply, poem))
}

// A poem that came as a reply may have the teacher's subject, as the poet's next poem will.
fn follows(reply: Draft, poem: Draft) -> Bool {
  shares_address(reply, poem)
    and (keeps_title(reply, poem) or (not poem.is_reply and reply.thread == poem.thread))
}

// Returns the position of the draft that replaces each one, if any does. They're in order of time.
fn find_successors(drafts: [Draft]) -> List<Size?> {
  claim result.size == drafts.size

  // A draft goes unreplaced only if an answer keeps it, or no later one revises it.
  claim every at in 0..drafts.size {
    if result[at] is none and not drafts[at].is_kept {
      every later in at + 1..drafts.size { not revises(drafts[later], drafts[at]) }
    }
  }

  // Only a later message from the same address displaces a poem, so a poet's last is never
  // replaced.
  claim every at in 0..drafts.size {
    if result[at] is some(next) {
      at < next < drafts.size
        and drafts[next].address == drafts[at].address
        and not drafts[at].address.is_empty()
        and not drafts[at].is_kept
        and neither_is_dropped(drafts[next], drafts[at])
    }
  }

  // A reply with no title of its own never displaces a poem unless it keeps half of its wording.
  claim every at in 0..drafts.size {
    if result[at] is some(next) and drafts[next].is_untitled_reply {
      keeps_half(drafts[next], drafts[at])
    }
  }

  List.filled_by(drafts.size, at => {
    if drafts[at].is_kept { return none }
    at + 1 + try drafts[at + 1..].find_where(later => revises(later, drafts[at]))
  })
}

spec fn keeps_half(later: Draft, earlier: Draft) -> Bool {
  2 * pairs_kept(later.word_pairs, earlier.word_pairs) >= earlier.word_pairs.size
}

spec fn pairs_kept(later: Set<Text>, earlier: Set<Text>) -> Int {
  earlier.count(pair => later.has(pair))
}

// Returns the position of each draft's latest revision, which is its own if nothing replaced it.
fn latest_revisions(successors: [Size?]) -> List<Size> {
  claim result.size == successors.size
  claim if run_forward(successors) {
    every at, last in result { last == last_revision(successors, at) }
  }

  var latest: List<Size> = List.filled_by(successors.size, at => at)
  for at, successor in reverse successors {
    invariant if run_forward(successors) {
      every place, last in latest {
        last == if place < at { place } else { last_revision(successors, place) }
      }
    }

    if successor is some(next) { latest[at] = latest[next] }
  }

  latest
}

fn revises(later: Draft, earlier: Draft) -> Bool {
  neither_is_dropped(later, earlier)
    and (revises_by_words(later, earlier) or revises_by_title(later, earlier))
}

// A fragment under the same title is likelier to be a correction or a remark than the whole poem.
// A reply's subject names a poem whatever the reply says, so it doesn't make that a rewrite.
// Siblings may share both an address and a title.
fn revises_by_title(later: Draft, earlier: Draft) -> Bool {
  shares_address(later, earlier)
    and not later.is_untitled_reply
    and keeps_title(later, earlier)
    and phrases.names_agree(later.poet, earlier.poet)
    and 2 * later.word_count >= earlier.word_count
}

fn shares_address(first: Draft, second: Draft) -> Bool {
  not first.address.is_empty() and first.address == second.address
}

// A revision keeps half of its draft, and may grow to several times the length. Pairs of
// neighboring words are compared, since unrelated poems share many single words.
fn resembles(later: Draft, earlier: Draft) -> Bool {
  claim if result { keeps_half(later, earlier) }

  common = earlier.word_pairs.count(pair => later.word_pairs.has(pair))
  common > 0 and 2 * common >= earlier.word_pairs.size and 4 * common >= later.word_pairs.size
}

// A reply has no title of its own, but its subject may name the poem that it follows.
fn keeps_title(later: Draft, earlier: Draft) -> Bool {
  not earlier.printed_title.is_empty()
    and earlier.printed_title
      == if later.title.is_empty() { later.subject_title[..] } else { later.title[..] }
}

// The guesses that were made in replacing a draft by the `next` one. They're put to the `latest`
// revision, since only a printed poem has a slip.
fn queries_for(draft: Draft, next: Draft, latest: Draft) -> List<Query> {
  var queries = List<Query>()
  if not resembles(next, draft) {
    queries.push(:rewritten)
  } else if not draft.printed_title.is_empty() and next.printed_title != draft.printed_title {
    queries.push(:retitled)
  }

  if not phrases.names_agree(draft.poet, latest.poet) { queries.push(:renamed) }
  if may_be_newer(draft, latest) { queries.push(:order_unknown) }
  queries
}

// A clock that runs slow dates a revision before its draft, but it still arrives later.
fn may_be_newer(draft: Draft, latest: Draft) -> Bool {
  draft.time is none
    or draft.time == latest.time
    or (draft.received is some(arrival) and latest.received is some(other) and arrival > other)
}

// Says whether an earlier poem that's also printed has this one's address, and its title or
// subject.
fn has_namesake(drafts: [Draft], successors: [Size?], at: Size) -> Bool {
  later = drafts[at]
  for before, earlier in drafts[..at] {
    if successors[before] is not none or not shares_address(later, earlier) { continue }
    if not neither_is_dropped(later, earlier) { continue }
    shares_subject =
      not later.subject_title.is_empty() and later.subject_title == earlier.subject_title
    if shares_subject or keeps_title(later, earlier) { return true }
  }

  false
}
