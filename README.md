# Class Poetry Anthology
Turns emailed poems into a paged anthology. It compares each message's plain and formatted versions
to tell the poet's line breaks, indents and stanzas from those that a mail program added. It sets
greetings aside, and keeps each poem's latest revision.

Building it needs Python 3.11 or later. Keep tmp/main.foreign beside the program.

    stet build
    tmp/main example/class.mbox tmp/anthology --teacher lee@school.example --width 48 --height 16

The first argument is an mbox file, a Maildir, an .eml file or a folder of .eml files. The second is
the folder for these five files. [example/printed](example/printed) has the ones from that command.

| File | What's in it |
|-|-|
| booklet.txt | A cover and the poems, with a form feed between pages. A row that starts with ↳ continues the line above it. |
| index.txt | The poems by poet, by title and by first line |
| slips.txt | A proof slip for each poem that needed a guess, has fewer lines than a draft, or had an indent made smaller by the page. ‖ marks the place. |
| set-aside.txt | Greetings, remarks, quoted mail, replaced drafts, subjects that aren't titles, words that only the unused version has, and messages with no poem |
| messages.txt | Each student's message, with its number and what became of it, ready to be copied and filled in with answers |

| Option | |
|-|-|
| `--teacher ADDRESS` | Skips the messages from this address. It can be repeated. |
| `--title TEXT` | The title on the cover |
| `--width COLUMNS`, `--height ROWS` | The page's size, which is 64 by 48 unless it's given |
| `--heads` | Opens each later page of a poem with a running head, as below |
| `--answers FILE` | The answers to the slips, as below. A second one is refused, so keep them all in one file. |

It exits with 1 if the files were written but a damaged message was left out, with 2 if an option is
wrong, the mail can't be read or the answers are refused, and with 3 if the files can't be written.

Python's mailbox, email and html.parser modules decode the messages (src/mail.py), in a sandbox that
can't write files or reach the network. Every decision is made in Stet, starting in
src/anthology.stet. NOTES.md has the rules.

## Running heads
With `--heads`, a page that carries on a poem opens with the title and the name from its heading, and then
a blank row.

      Weather, by Ana Ruiz (continued)

Pages keep their size, so a poem may take more of them. A head that's too wide is folded, with ↳.

A stanza that fits on a page is still never split. If it doesn't fit below the head and the blank row, that
page has no blank row, and if that isn't enough, it has **no head**. The same goes for a head that's so long
that it would leave no row for the poem. Neither causes a slip. A greater `--height` makes room.

## Answering a slip
That command gives Zoë this slip.

    Bus Stop, on page 4, from message 5

    Line 1: The email broke a full line here. That
    looks like the mail program, so it was joined.
        breath under the new ‖ snow

She says that the break was hers. Copy her `message` line from messages.txt to a file of your own, and
put the answer below it, as [example/answers.txt](example/answers.txt) does.

    message 5 zoe@school.example
    break the new | snow

Run the command again with `--answers example/answers.txt`. Now "snow" has its own line, and the slip is
gone. Give the same file on every later run.

Messages are numbered in the order of their mbox file or Maildir, and those in a folder of .eml files by
their time. So saving a newer message there changes no number. **Saving an older one can still move the
numbers,** and so can saving one with no date or removing a file. Then check your answers against
messages.txt, since one that reaches another message from the same address may not be refused.

The file is UTF-8, with one answer to a line. Blank lines and those starting with `#` are ignored. WORDS
are whole words, exactly as they were sent, whatever the spacing between them. Apart from a footer's,
they have to match just one place.

| For all the mail | |
|-|-|
| `footer WORDS` | Outside quoted mail, a line that begins with these words is set aside with all below it, as if that had never been added. |
| `same ADDRESS ADDRESS` | These count as one address. Pairs can chain. |

| For one message | |
|-|-|
| `message NUMBER ADDRESS` | Opens its answers, which may come in any order. The address is its sender's, in any capitals, or `-` if it has none. |
| `first WORDS`, `last WORDS` | The poem's lines begin or end with these words, even mid-line. They can't be in quoted mail, a marked signature or a footer. A heading above the first words stays. |
| `join WORDS \| WORDS` | One space goes between these words of the poem. |
| `break WORDS \| WORDS`, `gap WORDS \| WORDS` | A line break or a stanza gap goes there. A new line has no indent, and an existing one keeps its own. |
| `title TEXT`, `poet TEXT` | These are printed and indexed, and count as the message's own when drafts are compared. |
| `drop` | The message is set aside. It replaces nothing, and causes no slip. A remark on it is still a remark, and a revision of it is still printed. |
| `keep` | Its poem is printed, and is never a remark or replaced. It can still replace earlier drafts. |
| `ok` | Settles every question on its slip, except a remark or an indent that the page made smaller. To settle a remark, drop it. |

Each other answer settles only the questions about what it decides, which NOTES.md lists. Whatever an
answer cuts or displaces is in set-aside.txt. Answers don't pass to a revision, though one with no title
still takes its draft's.

**Withdrawing a poem takes a `drop` for each of its drafts.** If you drop only the latest, the draft before
it is printed in its place.

If a line is malformed, doesn't match the mail or contradicts another, nothing is written, and each bad
line is reported with its number and the reason. Answers that the run would overwrite are refused too,
so fill in a copy of messages.txt.

## Chat and poetry
Nothing can always tell chat from verse, so it goes by these rules, unless an answer says otherwise.

**Replies.** A reply *follows* a poem if it comes later from the same address, and its subject either
gives that poem's title, or is "Re:" and the subject of a message that held the poem and wasn't itself
a reply. Such a reply is a *remark*, unless it has a title of its own above its lines, or keeps enough
of the words of one of that sender's earlier poems to be a revision. A remark is listed in
set-aside.txt, and replaces nothing. The poem that it follows, or that poem's latest revision, gets a
slip with the remark's message number, unless that poem was dropped. A very short reply, such as "Did you
get it?", is left out with no slip, unless it revises a poem of one or two lines.

So a new poem or a complete rewrite in such a reply needs its title at the top. A reply to the
teacher's call for poems is still a poem, and chat in that thread or any other can still be printed.

**Sign-offs.** Take the last line that holds only the sender's name, whole or in part. If it's the
first or second line of its stanza, with at least three lines of the poem above that stanza and at most
six lines below the name, then that stanza and everything below it are the sign-off. Blank lines, the
heading, quoted mail and a marked signature aren't counted. Familiar sign-offs such as "Thanks, Ana"
are set aside too. If the rule takes a line that wouldn't otherwise be recognized as part of the
sign-off, the poem gets a slip that asks to check its last lines.

So an unsigned disclaimer can still be printed. A poet whose own name is a line near the end keeps it
by signing below the poem, with the name on a line of its own.

**A poem's ends.** A line that's cut as a greeting or a sign-off causes a slip that asks to check that
end, unless it's a salutation, a closing such as "Thanks,", the sender's name, the class or a phone's
footer, or has the word "poem". A last line that's only the sender's name, such as "- Ana" or "by Ana
Ruiz", with no sign-off below it, is printed and causes that slip too. `first`, `last` and `ok` settle these.

## Limits
These happen **with no slip** unless it says otherwise, so read the booklet and set-aside.txt before you
print. Once you've noticed one, an answer can often mend it.

**A poem is missing, or an old draft is printed.**
- Subfolders and .msg files are skipped, and so is a poem that you forward from a `--teacher` address. Apple
  Mail's exported folder gives an empty booklet, so name the file called mbox inside it.
- A revision that's sent as an attachment leaves the old draft printed. So does a very short reply that
  corrects a line. A couplet of two sentences is left out if it's a reply to your call for poems.
- Two poems by one student count as drafts if they share enough words, such as "Roses are red / Violets are
  blue" or a school's disclaimer. Even a short reply above that disclaimer can replace a poem, with a slip.
  A `footer` answer mends the disclaimer.
- If children share an address and a title, the later poem can replace the earlier, with a slip. To avoid
  that, each needs a title and a byline with a full name that isn't just part of the account's name.
- Senders aren't authenticated, so a forged message can replace a poem. A slow clock can have an old draft
  printed, which only causes a slip if the messages show when they arrived.

**Lines are missing.**
- Verse is cut from either end if it looks like a salutation, a closing, the sender's name, the class or a
  phone's footer, or like a note with the word "poem". That can take "a rose" from a poem by Rose Adams,
  a first section called "Period 1", or a last line "love" in a message with a greeting.
- "Dear Mr. President," is cut if the message has a sign-off, even a phone's footer, and "Mr. President," is
  cut from any message. A title above the line keeps it.
- No answer can bring back what's taken as quoted mail or a signature, so ask for the poem in a new message.
  That takes a poem that its poet forwards, and lines below a divider typed as "-- ". In a reply it takes
  lines that begin with ">", and in a reply or a forward, "From: the sea" above "Date: every night".
- A plain message that was cut off is printed as it stands. That only causes a slip if it has fewer lines
  than a draft that it replaced.

**Something is printed that isn't a poem.**
- Chat is printed if it follows a damaged poem, or is in a thread that holds no poem of its sender's, or if
  the subject has a tag of two words, such as "[External Email]". So is an out-of-office reply.
- Chat that opens with a lone "Thank You!" is printed under that title. It gets a slip under "Re: Rain", but
  none under "Re: My poem".
- Unfamiliar notes become verse, such as "I fixed the last line.", "Is this one better?", "Sent from Gmail
  Mobile", a "CAUTION" banner or an unsigned disclaimer. So does a name right below a poem, if a sign-off or a
  phone's footer follows it.
- Mail that Apple Mail forwards, mail that a Spanish Outlook quotes, and a text file that's attached inline
  can be printed as part of the poem.
- Messages that are marked as trashed or deleted are still read, and can replace their drafts.
- An .eml file that begins with a blank line is printed with its headers. In a folder, an mbox file that's
  named .eml is printed as one poem.

**A draft is printed beside its revision.**
- This happens to a haiku with several words changed, unless the two have a title in common.
- It also happens in a script without spaces, such as Chinese, where each line counts as one word. If that
  revision is a reply, it's taken as a remark instead, and the draft gets a slip.

**A title or a name is wrong.**
- Any tag in a subject but "[EXTERNAL]" can become part of the title. "[EXT] My poem" gives the title "[EXT]",
  so the student's next poem can replace it, with a slip.
- Words that look like labels are taken off a subject. "Corrected Vision" gives "Vision", "Homework, Oh
  Homework" gives "Oh Homework", and "First Period" gives "Untitled".
- Under a subject such as "My poem", a lone first line of short words becomes the title. So does a child's name
  above her poem if it's sent from a parent's account, and then the parent is printed as the poet.
- A title that was guessed for a draft passes to an untitled revision, but its slip doesn't.
- The sender "Ruiz, Ana M." isn't turned round, and "Ruiz, Ana (Student)" becomes "Ana (Student) Ruiz".

**The breaks or indents are wrong.**
- A row wider than 80 columns, such as a banner or an unsigned disclaimer, can make the mail program's wraps
  pass for the poet's breaks. A wrap is also kept if the mail program indented its second row.
- If a double-spaced plain poem has even one single break, no gap is closed and its stanzas are lost.
- Unless the plain version shows them, indents are lost if they're in a style sheet or on an inline element
  such as a span. Pasted text that relies on `white-space-collapse` loses its indents and breaks too.
- A table's columns are lost, and words that were struck out are printed beside their replacements.

**Characters are garbled.**
- A subject or a sender's name that's labeled iso-8859-1 loses its curly quotes and dashes, so "O’Brien"
  becomes "OBrien". UTF-8 that's labeled iso-8859-1 or windows-1252 is printed as "I canâ€™t sleep".
- One Windows character, such as ①, garbles a whole Japanese poem in iso-2022-jp.

**The pages or the index look odd.**
- On a short page, a heading can be left alone above a stanza that starts on the next. A running head can
  touch its stanza, or be left off, so that a loose sheet doesn't say whose it is.
- On a narrow page, a long word in a deeply indented line can be cut in two.
- The index of titles puts "Rain" after "Rain at Night" and "Rain Dance", depending on the poets' names.

## What's proved
The proofs start from the messages as Python decoded them, and end at the text of the files other than
messages.txt. They cover the runs that finish, with any answers. "Characters" here leaves out spacing.
The numbers are those of the rules in NOTES.md.

A "poem" here is the lines that the program *took* to be the poem. That it took the right ones, with the
breaks, indents and gaps that the poet typed, is only tested. So these rules still hold if a line of verse
is set aside as a greeting or as quoted mail, or if a school's disclaimer is taken as part of a poem.

**Wording (1)**
- Reading a plain version keeps every character but control codes and zero-width spaces. Reading a
  formatted version is only tested.
- The words that are taken as the poem are unchanged and in order. Its pages in booklet.txt have its
  heading, and then exactly its characters, apart from any running heads. That its words stay apart is
  only tested.

**Spacing (2)**
- When there's only a plain version, each break that's suspected of being a wrap is marked as a guess,
  and joining wraps changes no other break. Which breaks are suspected is only tested.
- A printed poem that's marked with a guess has a slip in slips.txt, unless its own answers settle that.
  It isn't proved that every guess is marked, or stays marked until the slips are written. Which guesses
  an answer settles, and the questions on a slip, are only tested.
- A line that fits the page is printed as one row, with its indent. Any other keeps its
  indent too, or its poem has a slip. That the slip names the line is only tested.

**Nothing vanishes (3)**
- Each word that's read from either version of a student's message is in the booklet or in
  set-aside.txt. That includes remarks, replaced drafts and damaged messages. Which of the two files
  it belongs in is only tested.
- A word of the version that isn't used counts as there if the other version has it as many times,
  apart from the marks > * / _ -.
- A heading is kept as a title and a poet's name, without its "Title:" or "by", or is listed if an answer
  displaces it. That a replaced draft's title and name are listed with it is only tested.
- A message's subject is the title of its printed poem, or is in set-aside.txt.
- The rule for a signed stanza leaves at least three lines above it, and takes at most eight. If the
  sign-off has a wide row, those lines may be counted before wraps are joined. Greetings and other
  sign-offs have no such limit.

**Revisions (4, 8, 9 and 10)**
- Every poem is printed, replaced, dropped or taken as a remark. The booklet has a cover, the poems that were
  kept, and nothing else. That none is printed twice is only tested.
- A message that's found to be damaged is never printed, and replaces nothing.
- A poem isn't printed if a later one from the same address revises it, unless an answer keeps it or drops
  the later one. That's proved for two kinds of revision. One keeps at least half of the poem's pairs of
  neighboring words, and those are at least a quarter of its own. The other has the same title, a poet's
  name that agrees and at least half as many words. Matching a title that came from an earlier draft is
  only tested.
- Only a later poem from the same address replaces one. If it's a reply with no title, or its poet's name
  doesn't agree, it has to keep at least half of those pairs. A very short reply only replaces a poem of
  one or two lines.
- A printed poem with fewer lines than a draft that it replaced, directly or through other drafts, has a
  slip in slips.txt, unless it's answered `ok`. What the slip says, and which draft it names, are only
  tested.
- Only a reply with no title is taken as a remark, and only if it's very short or comes after a poem
  from the same address, which may be a dropped one.
- What these rules go by is only tested: the address, the date, the title, the name and the pairs of
  words. So is telling whether two addresses count as one, two names agree or a reply is very short, and
  which poem a remark follows.

**Stanzas (5)**
- A poem is divided at each of its gaps, and nowhere else. A stanza whose folded rows fit above the
  footer is on one page, and nothing comes between its rows in booklet.txt.

**Wide lines (6)**
- No row of the booklet above a footer is wider than the page, as Stet's unicode library measures it.
  This is checked on every call: each row is measured, and shortened until it fits. The width of the
  footers, of the index and of the line between slips is only tested, and set-aside.txt isn't folded.
- A line's first row starts with a blank margin, and each later row with the continuation mark. That
  it's folded at a space, and no sooner than it has to be, is only tested.
- A page is marked as ending inside a stanza or a heading exactly when one runs over its foot. The
  footer's wording and the blank row between stanzas are only tested.

**The index (7)**
- For each printed poem, index.txt has entries for its poet, its title and its first line. They give
  the number in the footer of the page that starts with its heading. The order of the entries, and
  that there are no others, are only tested.
- A poem's slip is made with that same number. Its wording is only tested.

**Answers (11 and 12)**
- Whatever the answers, a poem's lines are one run of its message's words, unchanged and in order. The run
  skips only what was taken as quoted mail or a signature, which can be in the middle of a poem.
- The words on either side are its heading or are listed as set aside, and a footer is listed too. Where a
  footer begins, and that a displaced sender's name is listed, are only tested.
- The words of an accepted `first` or `last` are in exactly one place. Once an answer has been given its
  place, the poem begins or ends there, or has that break, gap or join with no doubt left about it.
- An answered title or name is the poem's, and a kept poem is printed. A dropped message is never printed,
  and replaces nothing. That dropping it leaves every remark a remark (15) is only tested.
- Nothing is written unless the check of the answers has passed. Reading the answers, finding the place of
  a `join`, `break` or `gap`, finding the bad lines and passing on every good one are only tested.
- A folder's .eml files are put in order of time, with none lost, and other mail keeps its order. Telling
  the two apart, the order of ties, and that a later file changes no number (16) are only tested. It isn't
  proved that an answer reaches the message that it was written for.

**Running heads (13 and 14)**
- A running head has exactly the characters of "TITLE, by POET (continued)", for the poem that's on its
  page. The cover and a poem's first page have none, and nor does any page if heads weren't asked for.
- If they were, each later page has the head and its blank row, unless that would split a stanza that fits
  on a page, or leave no row for the poem. It has the head alone if just that fits.
- With or without heads, the same poems are printed in the same order, and each has the same rows below its
  heads, apart from blank ones. A head and the rows below it fit above the footer.
- Reading `--heads`, the spacing within a head and the summary's count of pages are only tested.

## What's only tested
Besides the limits above, dividing a mailbox into messages, decoding them and saving the files are only
tested. So is every guess: what's a wrap, a gap, a greeting, a sign-off, a title, a remark or a
revision. The guesses rest on English phrases and on mail programs' habits, so read slips.txt and
set-aside.txt before you print.

The tests send generated poems through models of six mail programs, and expect each poem back as it
was typed. For the two programs that destroy the evidence, they accept a slip. The models and the
example were written by hand, and aren't real mail. test/large.py runs the built program on 1,000
messages, and reads every poem back from the booklet. test/decoding.py does the same for mbox files
with different separators, character sets and transfer encodings. test/folders.py checks the numbers of
messages with generated names and dates, before and after a later one is saved.

Generated correspondence is compared with a model of the rules for replies and revisions, which says
what's printed, what's set aside and which slips name each remark. Generated sign-offs go through the
same six mail programs. A poem that's replaced by other words, another title or another poet's name,
or by a draft that arrived before it, has to cause a slip. Wide rows below a poet's name have to leave a
generated poem's breaks and doubts as they were. Generated lines around a poem have to cause a slip until
it's answered, if one that's cut isn't among the exceptions (17), or the poet's name is printed last.

Generated messages whose two versions disagree have to leave each of their words in the booklet or in
set-aside.txt. In generated replies and forwards, just the student's own words have to be taken as hers.
Generated poems on small pages are put together again from the marks and the footers. Others, with titles
that may fill a page, are printed with and without heads and compared. test/large.py reads its poems back
with `--heads` too.

Generated answers about a poem's ends and spacing have to be printed exactly, or be refused at just the
bad lines. A generated message with a footer has to be judged as it is without one. Dropping a message
mustn't change which of the others are poems, and otherwise it has to count as an empty one does.
messages.txt has to be accepted as answers, and change nothing, whatever the addresses and subjects.
test/large.py also answers 500 poems in one run.
