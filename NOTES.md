# Notes

## Rules that must always hold
1. My poem's spelling, capitals and punctuation are printed as I sent them.
2. My line breaks, indents and stanzas are kept, and the mail program's are taken out. Where that
   was a guess, there's a proof slip until it's answered.
3. Nothing that I wrote vanishes: it's in the booklet, or it's listed as set aside.
4. My latest revision is the one that's printed, unless an answer drops it, and nobody else's mail can
   displace my poem. An answer can keep an earlier draft too, or say that two addresses are mine.
5. A stanza that fits on one page is never split across two.
6. No line runs off the page, and a break that the page forced never looks like one of mine.
7. The index sends me to the page where my poem starts.
8. A reply with no title of its own never displaces a poem whose words it doesn't keep.
9. A shared title alone never lets another poet's poem displace mine.
10. If my printed poem has fewer lines than a draft that it replaced, I get a slip, unless its own
    message is answered `ok`.
11. No answer changes, adds or reorders a word in my poem's lines, and whatever it cuts is listed as
    set aside.
12. Every answer is applied, or the run is refused and writes nothing.
13. A running head names the poem that's on its page, and no other.
14. With or without running heads, the booklet has the same poems and the same lines, in the same order.
15. Dropping a message never turns a remark into a poem.
16. Adding a message that's later than all the others to a folder of .eml files changes no other
    message's number.
17. A greeting or sign-off that's cut from my printed poem causes a slip until it's answered, unless each
    of its lines is a salutation, a closing such as "Thanks,", the sender's name, the class or a phone's
    footer, or has the word "poem".

## Other rules
**Spacing**
- The formatted version supplies the words, and wins a disagreement about a break or a gap, unless
  it has lost most of the breaks or has a paragraph margin after most lines.
- With only a plain version, a break may be a wrap if the next word would have passed column 68, and
  no row is wider than 80, apart from the sign-off, a signature, quoted mail and the line that
  introduces it. It's joined unless a capital follows, or a neighboring row shows that the word would
  have fitted.
- A sign-off that holds the wide rows is still set aside if joining wraps leaves fewer than three lines
  above it.
- If every line of a poem has a gap after it, the smallest gaps are closed, unless the formatted
  version shows that they were typed.
- A gap between stanzas is printed as one blank line, however many were sent.
- A tab is four columns, and so is one step of a mail program's indent. An indent that all the lines
  share is removed. Centering, bold, italics and striking out aren't kept. A rule becomes a gap.
- An indent that's only in a style sheet is lost with no slip, unless the plain version has it.
- Control codes and zero-width spaces are dropped. A list's items get a bullet, or the number or letter
  that a browser would show. In a body, control codes in an older character set are read as Windows's punctuation,
  with a slip.

**What's a poem**
- Take the last line that holds only the sender's name, whole or in part. If it's the first or second line of
  its stanza, with at least three lines of the poem above that stanza and at most six lines below the name, then
  that *signed stanza* and all below it are the sign-off. Blank lines, the heading, quoted mail and a marked
  signature aren't counted. If that takes a line that wouldn't otherwise be recognized, the poem gets a slip.
- A last line that's only the sender's name, with no sign-off below it, is printed with a slip.
- A message holds at most one poem.
- Apart from a signed stanza and what's below it, a line is a greeting or a sign-off only
  if it seems to speak to the teacher, name the poet or the class, talk about sending a poem or be a
  phone's footer. So "Dear Moon," stays in its poem. Up to three sentences between a greeting and a line
  that repeats the subject's title are part of the greeting.
- For rule 17, a salutation says no more than whom it greets. So "Hi Ms. Lee, I wrote this on the bus"
  causes a slip, and so do a nickname, a postscript and a "--" above the name.
- The sender's name as a poem's last line is queried as the answers leave the lines. A phone's footer
  counts as a sign-off below it, and a marked signature or a `footer` doesn't.
- If the whole greeting is one line that opens with a salutation and names no recipient, and there's no
  sign-off, it's set aside with a slip that asks to check the first lines. It names a recipient if it has
  a word of a name in the To header, other than an honorific. A bare address gives no name. A phone's
  footer counts as a sign-off, and a marked signature doesn't.
- "Thanks, Ana" on one line doesn't count as signing below the poem, so a stanza above it that has her
  name as a line may still be set aside, with a slip.
- In a message with a gap after every line, only a wider gap starts a signed stanza.
- Lines that begin with ">" are a quotation only in a reply, or below a line that says who wrote them.
- If the plain version has words that the formatted one lacks, its whole text is listed as set aside.
  If the two have different quotations or signatures, each is listed, unless the one that's listed
  has all its words. The marks > * / _ - don't count, since a plain version gains them. Words that only
  the plain signature has cause no slip.
- A "From:" line above "Date:" or "Sent:" starts quoted mail, which runs to the end, only in a reply or
  a forward, or if it has an "@". A forward is a message whose subject's first prefix is "Fwd:" or "Fw:".
- A forwarded message is quoted mail if such headers, a "Forwarded message" or "Original Message" banner of
  dashes, or the formatted version's markup show it. Apple's "Begin forwarded message:" isn't recognized.
- Attachments are listed and never opened, but a text or HTML part that's marked inline is read as part of
  the message, even if it has a file name.
- In a formatted reply from Gmail or Proton Mail, the lines below the blockquote are the student's, even
  inside the element that wraps it. Those above it there are quoted mail. All of that element is quoted
  mail in a forward, or if it has a banner of dashes above the blockquote.
- A reply is *very short* if it's a short line or two short sentences, with no heading. It's only a poem
  if it keeps the words of an earlier one from its address that has one or two lines, and then gets the
  slip that says it may be a note. If a longer poem has replaced that one since, both are printed.
- A damaged message is never printed, and never replaces a poem. Only one in several parts, or in
  base64, can show that it was cut off. Any other is printed as it stands, and can replace its draft.
- The title is the poem's own heading, or else the subject without labels such as "Poem:", or else
  "Untitled". A reply's subject isn't used, and a revision with no title keeps that of the latest
  poem whose words it keeps. The subject "Corrected Vision" gives the title "Vision", with no slip.
- A reply's title of its own is any heading that would be printed as its title, even a guessed one. So
  chat that opens with a lone "Thank You!" is printed, with a slip only if the subject gives a title. A lowercase title under a subject
  that gives another needs "Title:" before it.
- The poet's name is the byline, or the sender's name if there's no byline or it's only part of that.
  A byline such as "ana :)", which that name doesn't have as it was typed, is listed as set aside.
  A byline gets a slip unless it or the sender's name is part of the other, and so does a revision whose
  poet's name differs in that way from its draft's. A sender's "Ruiz, Ana" is turned round, and so is
  "Ana Ruiz, 8B".
- A message is listed in set-aside.txt if its subject isn't exactly its poem's title.

**Replies**
- A reply *follows* a poem if it comes later from the same address, and its subject either gives that poem's
  title, or is "Re:" and the subject of a message that held the poem and wasn't itself a reply. Such a reply is
  a remark, unless it has a title of its own above its lines, or keeps enough of the words of one of that
  sender's earlier poems to be a revision. A reply to the teacher's call for poems is still a poem.
- A remark replaces nothing. The poem that it follows, or that poem's latest revision, gets a slip with the
  remark's number, unless that poem was dropped. A very short reply is left out with no slip.

**Revisions**
- A later poem from the same address replaces one if it keeps half of its pairs of neighboring words,
  and those are a quarter of its own. It also does if it has the same title and is half as long or more,
  unless neither poet's name is part of the other. A reply has to have that title above its lines, and
  not just in its subject.
- If two poems from one address are printed with the same title or subject, the later gets a slip.
- A reply's subject is matched to a thread whatever its capitals, and however many times either says
  "Re:", "Fwd:" or a tag of one word, such as "[EXTERNAL]". Titles such as "Untitled" and "Haiku" match nothing.
- If a remark follows several poems, each of them gets the slip. A remark on a dropped poem puts no slip
  on that poem's revision, unless it follows the revision too.
- A guess that was made in replacing a draft is on the slip of that poem's latest revision.
- Rule 10 covers a draft that was replaced through other drafts, and the slip gives the message number
  of the latest longer one. Lines are counted as they were recovered, without the heading or gaps.
- A message's time is its date, or when it arrived if that's earlier. One with neither is the oldest.
  A tie goes to the later one in the mailbox. So a slow clock can have an old draft printed, with a slip
  if the messages arrived in the other order.
- Messages with no sender never replace each other.

**Answers**
- A folder's .eml files are numbered by the time that's reckoned for revisions, and then by name. The
  teacher's messages have numbers too.
- `first` settles the questions about where the poem begins, a heading that may have been wrapped and a
  first line that repeats the title. `last` settles where it ends. `title` settles a guessed title, and a
  first line that no longer repeats it. `poet` settles a guessed byline and a draft under another name.
  `keep` settles that it may be a note, and that two poems were both printed.
- `join`, `break` and `gap` settle the doubts at their own place. The question about a gap after every
  line goes once each gap that was closed has an answer.
- Answers can raise questions too. A poem that's cut or joined may now have fewer lines than its draft,
  or be short enough to be a note.
- WORDS are sought in the version that supplies the words. Those of `join`, `break` and `gap` are only
  sought in the poem's lines, as `first` and `last` leave them. If a poem has "|" as a word, any "|" in
  the answer may be the divider, so long as just one place matches.
- `first` and `last` each leave the other end where it was guessed, unless their words reach past it.
  Then the poem takes in the greeting, heading or sign-off that they reach, and its slip asks about that
  end.
- Each line of a heading stays only if all of it is above the first words. No new heading is sought.
  A poem that begins mid-line begins with no indent.
- A wide row that `last` cuts is in the sign-off, so it doesn't hide wraps.
- `title` and `poet` don't change what's taken as a greeting, a heading or a sign-off.
- A footer may be in a marked signature. If it begins a line in one version, the other is cut at the
  same words, whatever marks they have there. A wrap in the plain version doesn't begin a line if the
  formatted version runs on.
- A footer, and each address in `same`, has to be in a student's message. The teacher's don't count.
- After `same`, either address will do in a `message` line. The files still give the one that was used.
- A message may have several `message` lines, and an answer may be repeated. A `footer` or a `same`
  doesn't end a message's answers.
- A dropped poem hands down no title, so its revision in a reply may be "Untitled". Replies are compared
  with it as it was sent, since it can't also have a `title`, a `first` or a `last`.
- A message that's dropped, damaged or without lines takes only `drop` and `ok`. Any other answer for it
  is refused.
- Both of two answers that contradict each other are reported. Those below a bad `message` line are only
  checked for their form.
- A damaged message that's dropped still makes the run exit with 1.

**The booklet**
- Poems are in order of the poet's name as it's written, and then of title. Each starts a new page.
- The last two rows of a page are its footer, which says whether a stanza continues. A stanza fits
  on a page if its rows, once folded, fit above that, with or without `--heads`. So a heading may be
  left alone on its page.
- With `--heads`, each page of a poem but its first opens with "TITLE, by POET (continued)" and a blank
  row. A head is printed whole or not at all, and never causes a slip. A wide one is folded like a title.
- The blank row, and then the head, are left off a page where they'd split a stanza that fits on a page,
  or leave no row for the poem.
- A line that has to be folded keeps at most half the page as its indent. If that makes its indent
  smaller, the poem gets a slip that names the line. A word that doesn't fit beside the indent is cut with
  no hyphen.
- Each of the five files is replaced whole, but one at a time. After a failed run, run it again.
