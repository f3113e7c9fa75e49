# Class Poetry Anthology
This command turns the poems that students email to their teacher into a booklet with an index. Mail
programs mangle a poem's spacing, so it works out which line breaks, indents and stanzas were the
poet's. It sets greetings aside and prints each poem's latest revision. Where it had to guess, it writes
a *proof slip*, which you can cut out and hand to the poet.

## The teacher's round
Build the program once, from this folder. That needs Stet and Python 3.11 or later. If you move
tmp/main, keep tmp/main.foreign beside it.

    stet build

**1. Save the mail** as an mbox file, a Maildir, an .eml file or a folder of .eml files. This example
uses example/class.mbox.

**2. Run the program** with the mail, a folder to write to, and your own address.

    tmp/main example/class.mbox tmp/anthology --teacher lee@school.example --width 48 --height 16

It says "Printed 3 poems on 4 pages, with 3 proof slips." and writes five files, which you can also see
in [example/printed](example/printed).

| File | What's in it |
|-|-|
| booklet.txt | A cover and the poems, with a form feed between pages. A row that starts with ↳ continues the line above it. |
| index.txt | The poems by poet, by title and by first line |
| slips.txt | A slip for each poem that needed a guess, has fewer lines than a draft, or had an indent made smaller by the page |
| set-aside.txt | What wasn't printed, such as greetings, remarks, quoted mail, replaced drafts and subjects that aren't titles |
| messages.txt | Each student's message, with its number and what became of it |

**3. Read the slips,** and look through set-aside.txt for lost lines. Zoë's slip has this question,
where ‖ marks the place.

    Bus Stop, on page 4, from message 5

    Line 1: The email broke a full line here. That
    looks like the mail program, so it was joined.
        breath under the new ‖ snow

**4. Answer them** in a file of your own, such as a copy of messages.txt. Zoë says that the break was
hers, so put that below her `message` line. [example/answers.txt](example/answers.txt) answers all three
slips.

    message 5 zoe@school.example
    break the new | snow

**5. Run it again** with the answers.

    tmp/main example/class.mbox tmp/anthology --teacher lee@school.example --width 48 --height 16 --answers example/answers.txt

Now it says "Printed 3 poems on 4 pages, with 0 proof slips.", and "snow" has its own line. Give the
same file of answers on every later run.

## Options
| Option | What it does |
|-|-|
| `--teacher ADDRESS` | Skips the messages from this address. It can be repeated. |
| `--title TEXT` | Sets the title on the cover. |
| `--width COLUMNS`, `--height ROWS` | Set the page's size, which is otherwise 64 by 48. |
| `--heads` | Opens each later page of a poem with a running head, such as "Weather, by Ana Ruiz (continued)". |
| `--answers FILE` | Applies the answers in this file. A second one is refused, so keep them all in one. |

The program exits with 1 if it wrote the files but left out a damaged message, even one that you
dropped. It exits with 2 if an option is wrong, the mail can't be read or the answers are refused, and
with 3 if the files can't be written.

## Answers
The file is UTF-8, with one answer to a line. Blank lines and those that start with `#` are ignored.
WORDS are whole words, exactly as they were sent, whatever the spacing between them. Apart from a
footer's, they have to match just one place.

| For all the mail | What it does |
|-|-|
| `footer WORDS` | Outside quoted mail, a line that begins with these words is set aside with all below it, as if that had never been added. Use it for a school's disclaimer. |
| `same ADDRESS ADDRESS` | These count as one address. Pairs can chain. |

| For one message | What it does |
|-|-|
| `message NUMBER ADDRESS` | This opens its answers, which may come in any order. The address is its sender's, in any capitals, or `-` if it has none. |
| `first WORDS`, `last WORDS` | The poem's lines begin or end with these words, even mid-line. They can't be in quoted mail, a marked signature or a footer. |
| `join WORDS \| WORDS` | One space goes between these words of the poem. |
| `break WORDS \| WORDS`, `gap WORDS \| WORDS` | A line break or a stanza gap goes there. A new line has no indent, and an existing one keeps its own. |
| `title TEXT`, `poet TEXT` | These are printed and indexed, and count as the message's own when drafts are compared. |
| `drop` | The message is set aside. It replaces nothing, and causes no slip. A remark on it is still a remark, and a revision of it is still printed. |
| `keep` | Its poem is printed, and is never a remark or replaced. It can still replace earlier drafts. |
| `ok` | This settles every question on its slip, except a remark or an indent that the page made smaller. To settle a remark, drop it. |

**Withdrawing a poem takes a `drop` for each of its drafts.** If you drop only the latest, the draft
before it is printed in its place. Answers don't pass to a revision, though one with no title still
takes its draft's.

If a line is malformed, doesn't match the mail or contradicts another, nothing is written, and each bad
line is reported with its number and the reason. Answers that the run would overwrite are refused too.

Messages are numbered in the order of their mbox file or Maildir, and those in a folder of .eml files by
their time. **Saving an older message there can move the numbers,** and so can saving one with no date
or removing a file. Then check your answers against messages.txt, since one that reaches another message
from the same address may not be refused.

## What to tell the class
- Send one poem in each message, in its body.
- To revise a poem, send all of it again from the same address.
- Put the title at the top of a new poem or a complete rewrite if it's in a reply. Otherwise it may be
  taken as a *remark* on the earlier poem, which is set aside and named on that poem's slip.
- Sign below the poem, with your name on a line of its own. That keeps a line of the poem that's only
  your name from being taken for the sign-off.

[NOTES.md](NOTES.md) has the exact rules, and [AGENTS.md](AGENTS.md) is a programmer's map of the code.

## Limits
These happen **with no slip** unless it says otherwise, so read the booklet and set-aside.txt before you
print. Once you've noticed one, an answer can often mend it.

**A poem is missing, or an old draft is printed.**
- Subfolders and .msg files are skipped, and so is a poem that you forward from a `--teacher` address.
  Apple Mail's exported folder gives an empty booklet, so name the file called mbox inside it.
- A revision that's sent as an attachment leaves the old draft printed. So does a very short reply that
  corrects a line. A couplet of two sentences is left out if it's a reply to your call for poems.
- Two poems by one student count as drafts if they share enough words, such as "Roses are red / Violets
  are blue" or a school's disclaimer. Even a short reply above that disclaimer can replace a poem, with
  a slip. A `footer` answer mends the disclaimer.
- If children share an address and a title, the later poem can replace the earlier, with a slip. To
  avoid that, each needs a title and a byline with a full name that isn't just part of the account's
  name.
- Senders aren't authenticated, so a forged message can replace a poem. A slow clock can have an old
  draft printed, which only causes a slip if the messages show when they arrived.

**Lines are missing.**
- Verse is cut from either end if it looks like a salutation, a closing, the sender's name, the class or
  a phone's footer, or like a note with the word "poem". That can take "a rose" from a poem by Rose
  Adams, a first section called "Period 1", or a last line "love" in a message with a greeting.
- "Dear Mr. President," is cut if the message has a sign-off, even a phone's footer, and "Mr.
  President," is cut from any message. A title above the line keeps it.
- No answer can bring back what's taken as quoted mail or a signature, so ask for the poem in a new
  message. That takes a poem that its poet forwards, and lines below a divider typed as "-- ". In a
  reply it takes lines that begin with ">", and in a reply or a forward, "From: the sea" above "Date:
  every night".
- A plain message that was cut off is printed as it stands. That only causes a slip if it has fewer
  lines than a draft that it replaced.

**Something is printed that isn't a poem.**
- Chat is printed if it follows a damaged poem, or is in a thread that holds no poem of its sender's, or
  if the subject has a tag of two words, such as "[External Email]". So is an out-of-office reply.
- Chat that opens with a lone "Thank You!" is printed under that title. It gets a slip under "Re: Rain",
  but none under "Re: My poem".
- Unfamiliar notes become verse, such as "I fixed the last line.", "Is this one better?", "Sent from
  Gmail Mobile", a "CAUTION" banner or an unsigned disclaimer. So does a name right below a poem, if a
  sign-off or a phone's footer follows it.
- Mail that Apple Mail forwards, mail that a Spanish Outlook quotes, and a text file that's attached
  inline can be printed as part of the poem.
- Messages that are marked as trashed or deleted are still read, and can replace their drafts.
- In a folder, an .eml file that begins with a blank line is printed with its headers, and an mbox file
  that's named .eml is printed as one poem.

**A draft is printed beside its revision.**
- This happens to a haiku with several words changed, unless the two have a title in common.
- It also happens in a script without spaces, such as Chinese, where each line counts as one word. If
  that revision is a reply, it's taken as a remark instead, and the draft gets a slip.

**A title or a name is wrong.**
- Any tag in a subject but "[EXTERNAL]" can become part of the title. "[EXT] My poem" gives the title
  "[EXT]", so the student's next poem can replace it, with a slip.
- Words that look like labels are taken off a subject. "Corrected Vision" gives "Vision", "Homework, Oh
  Homework" gives "Oh Homework", and "First Period" gives "Untitled".
- Under a subject such as "My poem", a lone first line of short words becomes the title. So does a
  child's name above her poem if it's sent from a parent's account, and then the parent is printed as
  the poet.
- A title that was guessed for a draft passes to an untitled revision, but its slip doesn't.
- The sender "Ruiz, Ana M." isn't turned round, and "Ruiz, Ana (Student)" becomes "Ana (Student) Ruiz".

**The breaks or indents are wrong.**
- A row wider than 80 columns, such as a banner or an unsigned disclaimer, can make the mail program's
  wraps pass for the poet's breaks. A wrap is also kept if the mail program indented its second row.
- If a double-spaced plain poem has even one single break, no gap is closed and its stanzas are lost.
- Unless the plain version shows them, indents are lost if they're in a style sheet or on an inline
  element such as a span. Pasted text that relies on `white-space-collapse` loses its indents and breaks
  too.
- A table's columns are lost, and words that were struck out are printed beside their replacements.

**Characters are garbled.**
- A subject or a sender's name that's labeled iso-8859-1 loses its curly quotes and dashes, so "O’Brien"
  becomes "OBrien". UTF-8 that's labeled iso-8859-1 or windows-1252 is printed as "I canâ€™t sleep".
- One Windows character, such as ①, garbles a whole Japanese poem in iso-2022-jp.

**The pages or the index look odd.**
- On a short page, a heading can be left alone above a stanza that starts on the next. A running head
  can touch its stanza, or be left off, so that a loose sheet doesn't say whose it is.
- On a narrow page, a long word in a deeply indented line can be cut in two.
- The index of titles puts "Rain" after "Rain at Night" and "Rain Dance", depending on the poets' names.

## What's proved, and what's only tested
A rule is *proved* if Stet's prover has shown that it holds for any mail and any answers, in every run
that finishes. It's *only tested* if it has been tried on examples. In short, it's proved that the
program doesn't alter or lose the words that it has read, and that it lays them out properly.

**Every guess is only tested:** what's a wrap, a gap, a greeting, a sign-off, quoted mail, a title, a
remark or a revision. So "a poem" below means the lines that the program *took* to be the poem. The
proofs still hold if it took a line of verse for a greeting, or a disclaimer for verse.

The proofs begin after Python has decoded the messages, in a sandbox that can't write files or reach the
network. They end at the text of the files. Dividing up and decoding the mail, reading a message's
formatted (HTML) version, writing messages.txt and saving the files are only tested. The numbers below
are those of the rules in NOTES.md.

**A poem's wording is kept (1).** It's proved that reading a plain version keeps every character but
spacing, control codes and zero-width spaces. It's also proved that a poem's pages have its heading and
then exactly its characters, in order, apart from spacing and running heads. That its words stay apart
is only tested.

**Nothing vanishes (3).** It's proved that each word that's read from a student's message, and its
subject, is in the booklet or in set-aside.txt. A word of the version that isn't used counts as there if
the other has it as many times, apart from the marks `>*/_-`. A heading loses its "Title:" or "by". That
a replaced draft's title and name are listed with it is only tested.

**A guess causes a slip (2 and 17).** It's proved that a printed poem that's marked with a guess has a
slip, unless its own answers settle that, and so does one whose indent the page made smaller. When
there's only a plain version, it's proved that each suspected wrap is marked, and that joining wraps
changes no other break. It's only tested that the other guesses are marked, that the marks last until
the slips are written, and that a slip asks the right questions. Rule 17 is only tested, except that the
rule for a signed stanza is proved to leave three lines above it and to take at most eight, which may be
counted before wraps are joined.

**The latest revision is printed (4, 8, 9, 10 and 15).** These things are proved.
- Every poem is printed, replaced, dropped or taken as a remark, and the booklet has only a cover and
  the printed ones. A dropped message, or one that's found to be damaged, is never printed and replaces
  nothing.
- A poem isn't printed if a later one revises it by its words or by its own title, as NOTES.md defines
  those, unless an answer keeps it or drops the later one.
- Only a later poem from the same address replaces one. If that's a reply with no title, or its poet's
  name doesn't agree, it has to keep half of the wording. A very short reply only replaces a poem of one
  or two lines.
- Only a reply with no title is a remark, and only if it's very short or comes after its sender's poem.
- A poem with fewer lines than any draft behind it has a slip, unless it's answered `ok`.

Working out the addresses, dates, titles, names and wording that those rules compare is only tested. So
are telling whether a reply is very short, matching a title that came from an earlier draft, and finding
which poem a remark follows. It's also only tested that no poem is printed twice, and that a `drop`
never turns a remark into a poem.

**The pages are laid out properly (5 and 6).** It's proved that a stanza that fits on a page is on one
page, with nothing between its rows. A line that fits is proved to be one row with its whole indent, and
each later row of any other line to start with ↳. A page is proved to be marked as ending inside a
stanza or a heading exactly when it does. That no row above a page's footer is too wide is checked on
every call, since each is measured and shortened until it fits. Where a line is folded, the blank row
between stanzas, the footers' wording, and the width of the footers, the index and the line between
slips are only tested.

**The index gives the right page (7).** It's proved that each printed poem has entries for its poet, its
title and its first line, and that those and its slip give the page where it starts. The entries' order,
and that there are no others, are only tested.

**Answers are applied, and alter no word (11, 12 and 16).** It's proved that a poem is one run of its
message's words whatever the answers, skipping only quoted mail or a signature, and that what they cut
is listed. It's proved that nothing is written unless the check of the answers has passed, and that an
accepted `first` or `last` matches one place. Once an answer has been read and given its place, the poem
is proved to have that start, end, spacing, title or name, and a kept poem to be printed. Reading the
answers, refusing the bad ones, passing on the good ones and placing a `footer`, `join`, `break` or
`gap` are only tested, and so are listing a displaced name and which questions an answer settles.

A folder's .eml files are proved to be put in order of time with none lost, and other mail to keep its
order. Telling the two apart, the order of ties and rule 16 are only tested. Nothing shows that an
answer reaches the message that it was written for.

**Running heads change no poem (13 and 14).** It's proved that a head has the title and the name of the
poem on its page, and that the same poems and lines are printed in the same order with or without heads.
It's also proved that just a poem's later pages have one, only if heads were asked for, and that it's
only left off where it would split a stanza that fits on a page, or leave no row for the poem. Reading
`--heads`, the spacing within a head and the summary's count of pages are only tested.

**The tests use no real mail.** They send generated poems through hand-written models of six mail
programs, and expect each back as it was typed, or with a slip from the two that destroy the evidence.
They compare generated correspondence with a model of the rules for replies and revisions, and try
generated greetings, answers and page sizes. Scripts run the built program on 1,000 messages, on many
character sets and on folders of .eml files. To check everything, run `stet prove --thorough` and then
`stet test --thorough --scripts`.
