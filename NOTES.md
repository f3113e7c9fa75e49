# Notes

## Rules that must always hold
README.md's limits list the known cases in which the program falls short of these.

1. My poem's spelling, capitals and punctuation are printed as I sent them.
2. My line breaks, indents and stanzas are kept, and the mail program's are taken out. Where that
   was a guess, there's a proof slip until it's answered.
3. Nothing that I wrote vanishes: it's in the booklet, or it's listed as set aside.
4. My latest revision is the one that's printed, unless an answer drops it, and nobody else's mail can
   displace my poem. An answer can keep an earlier draft too, or say that two addresses are mine.
5. A stanza that fits on one page is never split across two.
6. No line runs off the page, and a break that the page forced never looks like one of mine.
7. The index sends me to the page where my poem starts.
8. A reply with no title of its own never displaces a poem whose words it doesn't keep.
9. A shared title alone never lets another poet's poem displace mine.
10. If my printed poem has fewer lines than a draft that it replaced, I get a slip, unless its own
    message is answered `ok`.
11. No answer changes, adds or reorders a word in my poem's lines, and whatever it cuts is listed as
    set aside.
12. Every answer is applied, or the run is refused and writes nothing.
13. A running head names the poem that's on its page, and no other.
14. With or without running heads, the booklet has the same poems and the same lines, in the same order.
15. Dropping a message never turns a remark into a poem.
16. Adding a message that's later than all the others to a folder of .eml files changes no other
    message's number.
17. A greeting or sign-off that's cut from my printed poem causes a slip until it's answered, unless each
    of its lines is a salutation, a closing such as "Thanks,", the sender's name, the class or a phone's
    footer, or has the word "poem".

## Other rules
**Spacing**
- The formatted version supplies the words, and wins a disagreement about a break or a gap, unless it
  has lost most of the breaks or has a paragraph margin after most lines.
- With only a plain version, a break may be a wrap if the next word would have passed column 68. It's
  joined unless a capital follows, or a neighboring row shows that the word would have fitted.
- A row wider than 80 columns shows that nothing was wrapped, unless it's in the sign-off, a marked
  signature, a `footer`, quoted mail or the line that introduces it. What `last` cuts counts as the
  sign-off. A sign-off with the wide rows is set aside even if joining wraps leaves fewer than three
  lines above it.
- If every line of a poem has a gap after it, the smallest gaps are closed, unless the formatted version
  shows that they were typed. A gap between stanzas is printed as one blank line, however many were
  sent.
- A tab is four columns, and so is one step of a mail program's indent. An indent that all the lines
  share is removed. Centering, bold and italics aren't kept. A rule becomes a gap, and a list's items
  get a bullet, or the number or letter that a browser would show.
- Control codes and zero-width spaces are dropped. In a body, control codes in an older character set
  are read as Windows's punctuation, with a slip.

**Greetings and sign-offs**
- A line is a greeting or a sign-off if it seems to speak to the teacher, name the poet or the class,
  talk about sending a poem or be a phone's footer. So "Dear Moon," stays in its poem. Up to three
  sentences between a greeting and a line that repeats the subject's title are part of the greeting.
- Take the last line that holds only the sender's name, whole or in part, which "Thanks, Ana" doesn't.
  If it's the first or second line of its stanza, with at least three lines of the poem above that
  stanza and at most six lines below the name, then that *signed stanza* and all below it are the
  sign-off too. Blank lines, the heading, quoted mail and a marked signature aren't counted. With a gap
  after every line, only a wider gap starts a stanza. If this takes a line that wouldn't otherwise be
  recognized, the poem gets a slip.
- For rule 17, a salutation says no more than whom it greets. So "Hi Ms. Lee, I wrote this on the bus"
  causes a slip, and so do a nickname, a postscript and a "--" above the name.
- Two more things cause a slip if there's no sign-off. A phone's footer counts as one, and a marked
  signature or a `footer` doesn't.
  - The poem's last line, as the answers leave it, is only the sender's name, such as "- Ana" or "by Ana
    Ruiz". That line is printed.
  - The whole greeting is one line that opens with a salutation and names no recipient. It names one if
    it has a word of a name in the To header, other than an honorific. A bare address gives no name.

**Quoted mail, versions and attachments**
- Lines that begin with ">" are a quotation only in a reply, or below a line that says who wrote them.
- Quoted mail runs to the end from a dashed "Forwarded message" or "Original Message" banner. It also
  does from a "From:" line above "Date:" or "Sent:", in a reply or a forward, or if that line has an
  "@". A forward is a message whose subject's first prefix is "Fwd:" or "Fw:".
- In a formatted reply from Gmail or Proton Mail, the lines below the blockquote are the student's, even
  inside the element that wraps it. Those above it there are quoted mail. All of that element is quoted
  mail in a forward, or if it has a banner of dashes above the blockquote.
- If the plain version has words that the formatted one lacks, its whole text is listed as set aside. If
  the two have different quotations or signatures, each is listed, unless the one that's listed has all
  its words. The marks > * / _ - don't count, since a plain version gains them. Words that only the
  plain signature has cause no slip.
- A part that's marked as an attachment, or isn't plain text or HTML, is listed and never opened.
- A damaged message is never printed, and never replaces a poem. Only one in several parts, or in
  base64, can show that it was cut off.

**Titles and names**
- A message holds at most one poem. Its title is its own heading, or else the subject without labels
  such as "Poem:", or else "Untitled". A message is listed in set-aside.txt if its subject isn't exactly
  that title.
- A reply's subject isn't used as its title. A revision with no title keeps that of the latest poem
  whose words it keeps, unless that poem was dropped.
- The poet's name is the byline, or the sender's name if there's no byline or it's only part of that. A
  sender's "Ruiz, Ana" is turned round, and so is "Ana Ruiz, 8B". A byline such as "ana :)", which the
  printed name doesn't have as it was typed, is listed as set aside.
- Two names *agree* if one is part of the other. A byline that doesn't agree with the sender's name gets
  a slip, and so does a revision whose poet's name doesn't agree with its draft's.

**Revisions**
- A later poem from the same address revises one *by its words* if it keeps half of its pairs of
  neighboring words, and those are a quarter of its own. It revises one *by its title* if it has the
  same title, a name that agrees and at least half as many words. A reply has to have that title above
  its lines. Titles such as "Untitled" and "Haiku" match nothing, and messages with no sender never
  replace each other.
- If two poems from one address are printed with the same title or subject, the later gets a slip.
- A guess that was made in replacing a draft is on the slip of that poem's latest revision. So is rule
  10's notice, which covers drafts that were replaced through others, and gives the number of the latest
  longer one. Lines are counted as they were recovered, without the heading or gaps.
- A message's time is its date, or when it arrived if that's earlier. One with neither is the oldest,
  and a tie goes to the later one in the mailbox. A folder's .eml files are numbered by that time, and
  then by name. The teacher's messages have numbers too.

**Replies**
- A reply *follows* a poem if it comes later from the same address, and its subject either gives that
  poem's title, or is "Re:" and the subject of a message that held the poem and wasn't itself a reply.
  Capitals don't matter, and nor does any number of "Re:", "Fwd:" or tags of one word, such as
  "[EXTERNAL]". So a reply to the teacher's call for poems is still a poem.
- A reply that follows a poem is a remark, unless it has a title of its own, or revises one of its
  sender's earlier poems by its words. A title of its own is any heading that would be printed as its
  title, even a guessed one. A lowercase one under a subject that gives another needs "Title:" before
  it.
- A remark replaces nothing. It's named on the slip of each poem that it follows, or of that poem's
  latest revision.
- A dropped poem still tells a remark from a poem, as it was sent. But a remark on it puts no slip on
  its revision, unless the remark follows the revision too.
- A reply is *very short* if it's a short line or two short sentences, with no heading. It's left out
  with no slip, unless it revises a poem of one or two lines by its words. Then it gets the slip that
  says it may be a note, and if a longer poem has replaced that one since, both are printed.

**Answers**
- Apart from `ok`, an answer settles only the questions about what it decides.
  - `first` settles where the poem begins, a heading that may have been wrapped and a first line that
    repeats the title. `last` settles where it ends.
  - `title` settles a guessed title, and a first line that no longer repeats it. `poet` settles a
    guessed byline and a draft under another name. Neither changes what's taken as a greeting, a heading
    or a sign-off, and what they displace is listed as set aside.
  - `keep` settles that it may be a note, and that two poems were both printed.
  - `join`, `break` and `gap` settle the doubts at their own place. The question about a gap after every
    line goes once each gap that was closed has an answer.
- Answers can raise questions too. A poem that's cut or joined may now have fewer lines than its draft,
  or be short enough to be a note.
- WORDS are sought in the version that supplies the words. Those of `join`, `break` and `gap` are only
  sought in the poem's lines, as `first` and `last` leave them. If a poem has "|" as a word, any "|" in
  the answer may be the divider, so long as just one place matches.
- `first` and `last` each leave the other end where it was guessed, unless their words reach past it.
  Then the poem takes in the greeting, heading or sign-off that they reach, and its slip asks about that
  end. Each line of a heading stays only if all of it is above the first words, and no new heading is
  sought. A poem that begins mid-line begins with no indent.
- A footer may be in a marked signature. If it begins a line in one version, the other is cut at the
  same words, whatever marks they have there. A wrap in the plain version doesn't begin a line if the
  formatted version runs on.
- A footer, and each address in `same`, has to be in a student's message. After `same`, either address
  will do in a `message` line, and the files give the one that was used.
- A message may have several `message` lines, and an answer may be repeated. A `footer` or a `same`
  doesn't end a message's answers.
- A message that's dropped, damaged or without lines takes only `drop` and `ok`. Both of two answers
  that contradict each other are reported. Those below a bad `message` line are only checked for their
  form.

**The booklet**
- Poems are in order of the poet's name as it's written, and then of title. Each starts a new page.
- The last two rows of a page are its footer, which says whether a stanza continues. A stanza fits on a
  page if its rows, once folded, fit above that.
- A running head has a blank row below it, and pages keep their size, so a poem may take more of them. A
  wide head is folded like a title. The blank row, and then the whole head, are left off a page where
  they'd split a stanza that fits on a page, or leave no row for the poem. That causes no slip.
- A line that has to be folded keeps at most half the page as its indent. If that makes its indent
  smaller, the slip names the line. A word that doesn't fit beside the indent is cut with no hyphen.
- The five files are each replaced whole, but one at a time, so after a failed run, run it again. Only
  set-aside.txt and messages.txt aren't folded to the page's width.
