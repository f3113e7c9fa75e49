# Class Poetry Anthology
Turns emailed poems into a paged anthology. It compares each message's plain and formatted versions
to tell the poet's line breaks, indents and stanzas from those that a mail program added. It sets
greetings aside, and keeps each poem's latest revision.

Building it needs Python 3.11 or later. Keep tmp/main.foreign beside the program.

    stet build
    tmp/main example/class.mbox tmp/anthology --teacher lee@school.example --width 48 --height 16

The first argument is an mbox file, a Maildir, an .eml file or a folder of .eml files. The second is
the folder for these four files. [example/printed](example/printed) has the ones from that command.

| File | What's in it |
|-|-|
| booklet.txt | A cover and the poems, with a form feed between pages. A row that starts with ↳ continues the line above it. |
| index.txt | The poems by poet, by title and by first line |
| slips.txt | A proof slip for each poem that needed a guess. ‖ marks a doubtful break. |
| set-aside.txt | Greetings, remarks, quoted mail, replaced drafts and messages with no poem |

| Option | |
|-|-|
| `--teacher ADDRESS` | Skips the messages from this address. It can be repeated. |
| `--title TEXT` | The title on the cover |
| `--width COLUMNS`, `--height ROWS` | The page's size, which is 64 by 48 unless it's given |

It exits with 1 if the files were written but a damaged message was left out, with 2 if an option is
wrong or the mail can't be read, and with 3 if the files can't be written.

Python's mailbox, email and html.parser modules decode the messages (src/mail.py), in a sandbox that
can't write files or reach the network. Every decision is made in Stet, starting in
src/anthology.stet. NOTES.md has the rules.

## Chat and poetry
Nothing can always tell chat from verse, so it goes by these rules.

**Replies.** A reply *follows* a poem if it comes later from the same address, and its subject either
gives that poem's title, or is "Re:" and the subject of a message that held the poem and wasn't itself
a reply. Such a reply is a *remark*, unless it has a title of its own above its lines, or keeps enough
of the words of one of that sender's earlier poems to be a revision. A remark is listed in
set-aside.txt, and replaces nothing. The poem that it follows, or that poem's latest revision, gets a
slip with the remark's message number. A very short reply, such as "Did you get it?", is left out with
no slip.

So a new poem or a complete rewrite in such a reply needs its title at the top. A reply to the
teacher's call for poems is still a poem, and chat in that thread or any other can still be printed.

**Sign-offs.** Take the last line that holds only the sender's name, whole or in part. If it's the
first or second line of its stanza, with at least three lines of the poem above that stanza and at most
six lines below the name, then that stanza and everything below it are the sign-off. Blank lines, the
heading, quoted mail and a marked signature aren't counted. Familiar sign-offs such as "Thanks, Ana"
are set aside too. If the rule takes a line that wouldn't otherwise be recognized as part of the
sign-off, the poem gets a slip that asks to check its last lines.

So an unsigned disclaimer can still be printed. A poet whose own name is a line near the end keeps it
by signing below the poem, with the name on a line of its own.

## What's proved
- Once a message has been read into words, recovering its poem changes only spacing. Every word of
  the version that's used ends up in the greeting, the heading, the poem or the sign-off, unchanged
  and in order. Separating quoted mail beforehand loses no word.
- The rule for a signed stanza leaves at least three lines above it, and takes at most eight. That it
  picks the right stanza is only tested.
- When there's only a plain version, each break that's suspected of being a wrap is recorded as
  doubtful, and unwrapping changes no other break.
- Placing stanzas keeps each one whole and in order, and puts one that fits on a page on one page.
- The pieces that a wide line is cut into join up to that line. Its first row starts with a blank
  margin, and each later row with the continuation mark.
- The page number that's recorded for a poem is where its pages start in the booklet.
- Of the drafts in order of time, one is only replaced by a later one from the same address, and is
  only kept if no later one counts as its revision.
- A reply in which no title was found only replaces a draft if it keeps at least half of that draft's
  pairs of neighboring words. Finding the title and listing the pairs are only tested.

## What's only tested
Decoding the mail, reading it into words and writing the final text are only tested. So are the
width of the rows, putting drafts in order, and every guess: what's a wrap, a gap, a greeting, a
sign-off, a title, a remark or a revision. The guesses rest on English phrases and on mail programs'
habits, so read slips.txt and set-aside.txt before you print.

The tests send generated poems through models of six mail programs, and expect each poem back as it
was typed. For the two programs that destroy the evidence, they accept a slip. The models and the
example were written by hand, and aren't real mail. test/large.py runs the built program on 1,000
messages, and reads every poem back from the booklet.

Generated correspondence is compared with a model of the rules for replies and revisions, which says
what's printed, what's set aside and which slips name each remark. Generated sign-offs go through the
same six mail programs.
