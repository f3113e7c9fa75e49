// Makes the anthology's files from the messages. It uses no ports.
import ./asides
import ./booklet { Paper, has_pages, poem_pages, stanza_rows }
import ./envelopes { is_from }
import ./folding
import ./index
import ./lines { words_of }
import ./mail { Message }
import ./outcomes
import ./phrases
import ./revisions { is_copy_of }
import ./rulings { Rulings }
import ./set_aside { quotes }
import ./slips
import ./submissions { Submission }
import ./text_facts { ink, written }
import ./words { wording }

pub data Document { name: Text, text: Text }

pub data Anthology { documents: List<Document>, summary: Text, damaged_count: Size }

pub fn compile(
  messages: [Message],
  teachers: [Text],
  title: Str,
  paper: Paper,
  decided: Rulings = Rulings {},
) -> Anthology {
  claim result.documents.map(each => each.name)
    == ["booklet.txt", "index.txt", "slips.txt", "set-aside.txt", "messages.txt"]
  spec booklet_file = result.documents[0].text
  spec index_file = result.documents[1].text
  spec slips_file = result.documents[2].text
  spec set_aside_file = result.documents[3].text
  spec all = read_all(messages, teachers, decided)
  spec chosen = revisions.select(all).poems

  // Nothing vanishes: each poem is printed or listed, and all that's around it is listed.
  claim every each in all {
    every aside in each.asides { quotes(set_aside_file, ink(aside.text)) }
  }

  claim every each in all {
    each.lines.size == 0
      or (any poem in chosen { is_copy_of(poem, each) })
      or quotes(set_aside_file, wording(words_of(each.lines)))
      or quotes(set_aside_file, wording(each.heading_words + words_of(each.lines)))
  }

  // A subject is the title of a poem that's printed, or it's listed too.
  claim every each in all {
    set_aside_file.contains(each.subject)
      or any poem in chosen { is_copy_of(poem, each) and poem.title == each.subject }
  }

  // The booklet has the poems that were chosen, and no others.
  claim booklet_file
    == booklet.lay_out(words.one_line(title), in_booklet_order(chosen), paper).text(paper)

  // No message that's answered `drop` is among them.
  claim every poem in chosen { not decided.about(poem.number).is_dropped }

  // A poem's pages are numbered from the page that the index and its slip give.
  claim every poem in chosen {
    any page: Size {
      has_pages(booklet_file, poem_pages(poem, paper), page, paper)
        and index.lists(index_file, poem, page)
        and if slips.needed_a_guess(poem, paper.width) {
          slips_file.contains(written(slips.heading(poem, page, paper.width)))
        }
    }
  }

  // A poem with fewer lines than a draft that it replaced has a slip, unless it's answered `ok`.
  claim every poem in chosen {
    if revisions.has_lost_lines(revisions.select(all), poem) and not poem.is_ok {
      any page: Size {
        slips_file.contains(written(slips.heading(poem, page, paper.width)))
      }
    }
  }

  // Each line is printed with its whole indent, or else its poem has a slip.
  claim every poem in chosen {
    if any line in poem.lines { not slips.keeps_indent(line, paper.width) } {
      any page: Size {
        slips_file.contains(written(slips.heading(poem, page, paper.width)))
      }
    }
  }

  // Nothing comes between the rows of a stanza that fits on a page.
  claim every poem in chosen {
    every stanza in lines.stanzas(poem.lines) {
      if stanza_rows(stanza, paper.width).size <= paper.height - 2 {
        booklet_file.contains(written(stanza_rows(stanza, paper.width)))
      }
    }
  }

  var sent = read_all(messages, teachers, decided)
  selection = revisions.select(sent)
  set_poems_aside(edit sent, selection.left_out)
  poems = in_booklet_order(selection.poems)
  book = booklet.lay_out(words.one_line(title), poems, paper)

  poem_count = poems.size.with_noun("poem", "poems")
  page_count = book.pages.size.with_noun("page", "pages")
  slip_count =
    poems.count(poem => slips.is_needed(poem, paper.width)).with_noun("proof slip", "proof slips")
  empty_count = sent.count(each => each.lines.is_empty())
  var summary = "Printed {poem_count} on {page_count}, with {slip_count}."
  if empty_count > 0 {
    summary += " No poem was taken from {empty_count.with_noun("message", "messages")}: see set-aside.txt."
  }

  booklet_text = book.text(paper)
  index_text = index.text(poems, book.first_pages, paper.width)
  slips_text = slips.text(poems, book.first_pages, paper.width)
  set_aside_text = set_aside.text(sent, selection.replaced)
  messages_text = outcomes.text(sent, poems, book.first_pages, selection.replaced)
  proof set_aside.quotes_empty_text(set_aside_text)

  prove every poem in selection.poems {
    any at in 0..poems.size { identical(poems[at], poem) }
  }

  prove every at, poem in poems {
    has_pages(booklet_text, poem_pages(poem, paper), book.first_pages[at], paper)
  }

  prove every at, poem in poems {
    index.lists(index_text, poem, book.first_pages[at])
      and if slips.needed_a_guess(poem, paper.width) {
        slips_text.contains(written(slips.heading(poem, book.first_pages[at], paper.width)))
      }
  }

  prove every at, poem in poems {
    every stanza in lines.stanzas(poem.lines) {
      if stanza_rows(stanza, paper.width).size <= paper.height - 2 {
        booklet_text.contains(written(stanza_rows(stanza, paper.width)))
      }
    }
  } by {
    booklet.stanzas_are_unbroken(booklet_text, poem, book.first_pages[at], paper)
  }

  Anthology {
    documents: [
      Document { name: "booklet.txt", text: booklet_text },
      Document { name: "index.txt", text: index_text },
      Document { name: "slips.txt", text: slips_text },
      Document { name: "set-aside.txt", text: set_aside_text },
      Document { name: "messages.txt", text: messages_text },
    ],
    summary,
    damaged_count: messages.count(
      message => message.damage is not none and not is_from(teachers, message)
    ),
  }
}

fn read_all(messages: [Message], teachers: [Text], decided: Rulings) -> List<Submission> {
  claim revisions.have_own_numbers(result)
  claim every each in result { each.is_dropped == decided.about(each.number).is_dropped }

  // Only a teacher's message is skipped.
  claim every at, message in messages {
    (any address in teachers { address.lower_ascii() == message.address.lower_ascii() })
      or any each in result {
        identical(each, submissions.from_message(at + 1, message, decided))
      }
  }

  claim every each in result {
    any at, message in messages {
      identical(each, submissions.from_message(at + 1, message, decided))
        and not is_from(teachers, message)
    }
  }

  var sent = List<Submission>()
  for at, message in messages {
    invariant revisions.have_own_numbers(sent) and every each in sent { each.number <= at }

    if not is_from(teachers, message) {
      sent.push(submissions.from_message(at + 1, message, decided))
    }
  }

  sent
}

fn set_poems_aside(edit sent: List<Submission>, left_out: Set<Size>) {
  claim sent.size == (old sent).size
  claim every at, was in old sent { is_set_aside(was, sent[at], left_out) }

  for at in 0..sent.size {
    invariant every later in at..sent.size { identical(sent[later], (old sent)[later]) }

    if left_out.has(sent[at].number) { sent[at].set_poem_aside() }
  }
}

spec fn is_set_aside(was: Submission, now: Submission, left_out: Set<Size>) -> Bool {
  if not left_out.has(was.number) { return identical(now, was) }
  now.lines.size == 0
    and now.subject == was.subject
    and asides.lists(now.asides, was.heading_words + words_of(was.lines))
    and every aside in was.asides { now.asides.has(aside) }
}

fn in_booklet_order(poems: [Submission]) -> List<Submission> {
  claim is_permutation(result, poems)

  poems.sorted_by(poem => (phrases.key(poem.poet), phrases.key(poem.shown_title())))
}
