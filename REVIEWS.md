# Reviews

## 2027-01-07, of 67fa320
I ran the built program on hand-written mail: verse that resembles chat, replies, revisions, character
sets, odd dates, pasted HTML, a message twice or inside another, links, a pipe, and a folder that grows
between runs. 6,000 generated messages with 7,500 accepted answers caused no panic, and with `--heads`
they kept their rows, their page size and a true page count. The ticket's two examples are right. A
mailbox with 40 photos of 6 MB took 7 s, and a poem of 5,000 lines 0.1 s. I found no bug in running heads.

Unless it says otherwise, a message below is plain text from Ana Ruiz to Ms. Lee with the subject "Rain",
and POEM is these four lines: "the rain comes down / upon the roof / and all night long / I hear it fall".

### Bugs, worst first
1. **In a folder of .eml files, a draft's answers pass to its revision.**
   - Input: `Rain.eml` has POEM, and the answers are `message 1 ana@s.example` and `drop`. Then Ana's
     revision, with a later date and a fifth line, is saved as `Rain (1).eml`. Run it again with the
     same answers.
   - Right: the revision is printed, or the answers are refused. README.md says "Give the same file on
     every later run" and "Answers don't pass to a revision". See rule 4 too.
   - Seen: the revision is now message 1, and is dropped. The draft that the teacher dropped is printed,
     with no slip and exit code 0.
2. **Ordinary verse is cut from a poem as a greeting or a sign-off, with no slip.**
   - Input: POEM, with one of these as a stanza of its own. Above it: "A cold draft creeps below the
     door." or "Let me know if the swallows come back." Below it: "Now it is too dark for reading." or
     "This is the version of me you never see." Likewise "a rose" below a poem by Rose Adams, and
     "Love, / The Moon" ending a poem that opens "Dear Earth,", in a message that begins "Hi Ms. Lee,".
   - Right: the line is printed, or at least there's a slip. NOTES.md sets a line aside only if it speaks
     to the teacher, names the poet or the class, talks about sending a poem or is a phone's footer. None
     of these is under Limits.
   - Seen: each is missing from the booklet, with 0 slips. It's in set-aside.txt.
3. **A school's disclaimer makes an unrelated message replace a poem.**
   - Input: two messages, with the subjects "Poem" and "Another poem". The first has POEM, and the second
     "a yellow dog / sleeps by our gate / dreaming of bones / until we get home". Each ends with a gap and
     "This message is from a student of Northside School District. / It is intended only for the named
     recipient. / If you have received it in error, please notify the sender."
   - Right: both poems are printed, since they share no word. README.md only warns that a disclaimer can
     be printed, or hide wraps.
   - Seen: only the second is printed, with 0 slips. A reply of "Did you get it?" above that disclaimer
     replaces the poem too (compare rule 8), though with a slip. A `footer` answer restores the two poems.
4. **A title and a poet's name lose their punctuation.**
   - Input: `Subject: =?iso-8859-1?Q?Mom=92s_Garden_=96_June?=` and
     `From: =?iso-8859-1?Q?Se=E1n_O=92Brien?= <s@s.example>`.
   - Right: "Mom’s Garden – June", by "Seán O’Brien". The spec never alters punctuation, NOTES.md reads
     these codes as Windows's punctuation, and the same byte in the same message's body is printed as ’.
   - Seen: "Moms Garden June", by "Seán OBrien", with no slip and nothing in set-aside.txt.
5. **One Windows character turns a whole Japanese poem into garbage, with no slip.**
   - Input: `charset=iso-2022-jp`, with the lines "雨がふる / ① / やねのうえ / よる", where ① is the bytes
     `ESC $ B - ! ESC ( B`. Without that line, the poem is printed correctly.
   - Right: the poem (rule 1), or else the slip about a guessed character set.
   - Seen: `$B1+$,$U$k(B` and three more such lines, with 0 slips and exit code 0.
6. **Pasted HTML loses its indents and breaks.**
   - Input: a message with only a formatted version, of three lines. The second is
     `<p style="margin:0"><span style="white-space-collapse: preserve;">     upon the roof</span></p>`.
   - Right: the indent that a browser shows (rule 2). It's in the element's own style, and not in a sheet.
   - Seen: no indent, and no slip. A whole poem in one such span is run together as one line, and its
     slip only says that it may be a note.
7. **Chat is printed as a poem without the slip that NOTES.md promises.**
   - Input: POEM with the subject "My poem", and then a reply, "Re: My poem", of "Thank You!", a gap, and
     "I am glad that you liked it. / See you on Monday."
   - Right: "chat that opens with a lone "Thank You!" is printed, with a slip", as it is under "Re: Rain".
   - Seen: it's printed as a second poem, with 0 slips.
8. **The index of titles is out of order.**
   - Input: "Rain" by Zoe Park, "Rain Dance" by Ana Ruiz and "Rain at Night" by Ben Ito.
   - Right: "Rain" comes first.
   - Seen: "Rain at Night", "Rain Dance", "Rain".

### For the owner to decide
These look deliberate, or are named in README.md or NOTES.md, but could hurt. I saw each, and there was no
slip unless it says so.

**Running heads**
- At `--height 10`, a later page with a stanza of 8 rows has no head, so a loose sheet doesn't say whose it
  is. With 7 rows the head touches the stanza, and looks like its first line.
- At that height, a poem of one five-line stanza has its heading alone on a page, and all its lines under
  "(continued)".

**Lines or poems that are left out**
- No answer can bring back what's taken as quoted mail or a signature. That takes a poem's lines below a
  divider typed as "-- ", a line that starts with ">" or "From: the sea / Date: every night" in a reply to
  the call for poems, and a student's own poem that she forwards.
- A couplet of two sentences, sent as a reply to the call for poems, is left out. So is a short reply that
  corrects a line. The summary counts both.
- "Dear Mr. President," is cut if a phone's footer follows the poem. So is a last line "love" in a greeted
  letter, and the "Corrected" of the subject "Corrected Vision".
- Two children who both send "Rain" as "Ruiz Family" lose the earlier poem, with a slip.
- A folder that holds only a file named mbox, as Apple Mail exports, gives an empty booklet and exit code 0.

**What's printed wrongly**
- A plain message that was cut off is printed as it stands.
- A slow clock has the old draft printed, and a forged From line can replace a poem.
- A wide "CAUTION" banner is printed, and the wraps below it are kept as the poet's. So is a wrap whose
  second row the mail program indented.
- An indent in a style sheet is lost, and so are the columns of a poem for two voices in a table. Words that
  were struck out are printed beside their replacements.
- Under the subject "My poem", a lone first line of short words, "I do not know what to say", becomes the
  title.
- The message that a Spanish Outlook quotes ("De:", "Enviado:") is printed as part of the poem.

## 2027-01-07, of 794eebe
The code is the same as in the review above, so its bugs still stand, and aren't repeated here. I tried what
it didn't: answers that change how other messages are judged, replies below a quotation, Apple's forwards,
tags in subjects, inline attachments, poems in other scripts, senders' names, Maildirs, CRLF, options in any
order, and six runs at once into one folder. All the mail was written by hand, including the imitations of
Gmail and Apple Mail. Nothing panicked or was slow: 3,000 poems from one address took 11 s, and a 1 MB word,
20,000 unclosed elements and two versions that differ in 3,000 lines each took under a second.

The sender, the subject and POEM are as above. A reply has an In-Reply-To header.

### Bugs, worst first
1. **Dropping a poem prints the message that asked for it to be dropped.**
   - Input: POEM, and then a reply, "Re: Rain", of "Please leave it out of the book. / It is about my parents
     splitting up. / I do not want the class to know." With no answers, that's rightly a remark. The teacher
     does as she asks, with `message 1 ana@s.example` and `drop`.
   - Right: nothing of Ana's is printed, or at least there's a slip. It follows from judging a dropped message
     as an empty one, but no owner would want it, and the last slip said that this reply "wasn't printed".
   - Seen: the request is printed as "Untitled", by Ana Ruiz, with 0 slips and exit code 0. Dropping both
     messages avoids it. Chat that follows a damaged poem is printed with no slip too.
2. **A revision below a Gmail quotation is lost, and the old draft is printed with no slip.**
   - Input: POEM, and then a reply, "Re: Rain", in two versions. REVISED is POEM and "until the morning". The
     plain one is "Hi Ms. Lee,", a gap, "On Monday, Ms. Lee wrote: / > Can you add a line?", a gap and REVISED.
     The formatted one has a `div` for each line of REVISED:

         <div>Hi Ms. Lee,</div><div class="gmail_quote"><div>On Monday, Ms. Lee wrote:</div>
         <blockquote class="gmail_quote">Can you add a line?</blockquote>REVISED</div>

   - Right: the revision is printed (rule 4). It's outside the blockquote, and the plain version shows that
     it isn't quoted. It is printed if there's no greeting, or no formatted version.
   - Seen: the draft, with 0 slips. The summary counts a message with no poem, and the revision is in
     set-aside.txt. `first the rain` and `keep` are both refused for it.
3. **A whole first stanza is cut as a greeting, with no slip.**
   - Input: these four stanzas: "Hi Ms. Lee,", "The sky goes dark. / The birds go quiet. / We run inside.",
     "Rain!" and "It drums on the roof. / It fills the street. / We stay dry."
   - Right: all seven lines of verse, as are printed without the greeting, or at least a slip. Unlike those in
     the earlier bug 2, the three lines have no word about a poem, the teacher or the poet.
   - Seen: a poem called "Rain!" with only the last three lines, and 0 slips. The rest is in set-aside.txt.
     It also happens with "Ana Ruiz" in place of the greeting.
4. **Mail that's forwarded in Apple's form is printed in the poem, with no slip.**
   - Input: the subject "Fwd: Call for poems" and no In-Reply-To, with POEM, a gap, "Begin forwarded message:",
     a gap, and "> From: Ms. Lee <lee@s.example> / > Subject: Call for poems / > Date: January 4, 2027 at
     9:00:00 AM EST / > To: Class <class@s.example> / > / > Send me a poem by Friday."
   - Right: only POEM. NOTES.md says "A forwarded message counts as quoted mail."
   - Seen: all of it is printed, addresses included, with 0 slips. With a formatted version that has the mail in
     `<blockquote type="cite">`, "Begin forwarded message:" is still the poem's last line.
5. **A server's tag other than "[EXTERNAL]" becomes a title, and one poem then replaces another.**
   - Input: POEM under "[EXT] My poem", and "a yellow dog / sleeps by our gate / dreaming of bones / until we get
     home" under "[EXT] Another poem".
   - Right: two untitled poems, as there are with "[EXTERNAL]". They share no word.
   - Seen: only the second is printed, with the title "[EXT]" and a slip that says they had the same title.
     "[EXT] Rain" and "[poetry-8b] Rain" are printed as titles, tag and all.
6. **A tag of two words turns a remark into a poem, with no slip.**
   - Input: POEM under "[External Email] Rain", and a reply, "[External Email] Re: Rain", of "I am glad that you
     liked it. / My mom liked it too. / See you on Monday."
   - Right: a remark, as it is with "[EXTERNAL]". NOTES.md matches a thread despite "a tag like" that one.
   - Seen: the chat is printed as a second poem, with 0 slips.
7. **An attached text file is printed as part of the poem, with no slip.**
   - Input: multipart/mixed, with POEM and then a text/plain part that has `Content-Disposition: inline;
     filename="notes.txt"` and the lines "rhymes to try / roof proof aloof".
   - Right: POEM, and the slip about an attachment. NOTES.md says "Attachments are listed, and never opened."
   - Seen: the notes are the poem's second stanza, with 0 slips.
8. **A Chinese poem's revision isn't recognized when two characters change.**
   - Input: "雨落在屋顶上 / 我整夜都在听 / 风吹过窗前 / 天亮了" under "My poem". Then the same, with the second line
     "我整晚都在听" and the last "天快亮了", under "My poem (revised)".
   - Right: only the revision (rule 4), since it keeps nearly every word.
   - Seen: both are printed, with 0 slips. If the draft has the subject "雨" and the revision is a reply to it, the
     revision is taken as a remark, and the draft is printed with a slip.
9. **An indent on a span is lost, with no slip.**
   - Input: only a formatted version of POEM, with a `div` for each line. The second is
     `<div><span style="margin-left:40px">upon the roof</span></div>`.
   - Right: an indent of four columns (rule 2). A browser shows it, and it isn't in a style sheet.
   - Seen: no indent, and 0 slips. It's the same for `padding-left` on an inline block.

### For the owner to decide
These may be deliberate, but could hurt. I saw each, and there was no slip.

**Poems or words that are left out**
- A revision that's attached as Rain.docx, below "Here is my revised poem.", leaves the old draft printed. Only
  the summary's count of messages with no poem hints at it.
- Two untitled four-line poems that both open "Roses are red / Violets are blue" can count as drafts of one,
  even under the subjects "Poem 1" and "Poem 2". The first is then replaced.
- Subfolders of a Maildir or of a folder of .eml files are skipped without a word, and so are .msg files. A
  student's poem that the teacher forwards is in none of the five files.
- The subject "Homework, Oh Homework" gives the title "Oh Homework", and "First Period" gives "Untitled". A poem
  with the sections "Period 1" and "Period 2" loses the first of those headings.

**What's printed that shouldn't be**
- A Maildir message that's flagged as trashed (`:2,ST`) is read, and replaces its draft. One that an mbox marks
  as deleted (`X-Mozilla-Status: 0009`) is printed too.
- An out-of-office reply of three lines is printed as a poem, despite `Auto-Submitted: auto-replied`.
- "I fixed the last line." above a revision, "Is this one better?" below one, and "Sent from Gmail Mobile" are
  printed as verse.
- An .eml file in a folder is printed with its headers, as a poem by Anonymous, if it begins with a blank line.
  A whole mbox that's named .eml is printed as one poem.
- A haiku with five words changed is printed twice, under the subjects "Haiku" and "Haiku (revised)".

**What's printed wrongly**
- A title that was guessed for a draft passes to an untitled revision, but its slip doesn't.
- If a double-spaced plain poem has one single break, no gap is closed, and its real stanzas can't be told apart.
- UTF-8 that's labeled iso-8859-1 or windows-1252 is printed as "I canâ€™t sleep".
- The sender "Ruiz, Ana M." isn't turned round, and "Ruiz, Ana (Student)" becomes "Ana (Student) Ruiz". From a
  parent's account, a child's name alone above her poem becomes its title, and the parent is the poet.
- At `--width 30`, a line with an indent of 14 has "extraordinarily" cut in two, though it's narrower than the page.
