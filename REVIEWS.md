# Reviews

## 2027-01-07, of 67fa320
I ran the built program on hand-written mail: verse that resembles chat, replies, revisions, character
sets, odd dates, pasted HTML, a message twice or inside another, links, a pipe, and a folder that grows
between runs. 6,000 generated messages with 7,500 accepted answers caused no panic, and with `--heads`
they kept their rows, their page size and a true page count. The ticket's two examples are right. A
mailbox with 40 photos of 6 MB took 7 s, and a poem of 5,000 lines 0.1 s. I found no bug in running heads.

Unless it says otherwise, a message below is plain text from Ana Ruiz to Ms. Lee with the subject "Rain",
and POEM is these four lines: "the rain comes down / upon the roof / and all night long / I hear it fall".

### Bugs, worst first
1. **In a folder of .eml files, a draft's answers pass to its revision.**
   - Input: `Rain.eml` has POEM, and the answers are `message 1 ana@s.example` and `drop`. Then Ana's
     revision, with a later date and a fifth line, is saved as `Rain (1).eml`. Run it again with the
     same answers.
   - Right: the revision is printed, or the answers are refused. README.md says "Give the same file on
     every later run" and "Answers don't pass to a revision". See rule 4 too.
   - Seen: the revision is now message 1, and is dropped. The draft that the teacher dropped is printed,
     with no slip and exit code 0.
2. **Ordinary verse is cut from a poem as a greeting or a sign-off, with no slip.**
   - Input: POEM, with one of these as a stanza of its own. Above it: "A cold draft creeps below the
     door." or "Let me know if the swallows come back." Below it: "Now it is too dark for reading." or
     "This is the version of me you never see." Likewise "a rose" below a poem by Rose Adams, and
     "Love, / The Moon" ending a poem that opens "Dear Earth,", in a message that begins "Hi Ms. Lee,".
   - Right: the line is printed, or at least there's a slip. NOTES.md sets a line aside only if it speaks
     to the teacher, names the poet or the class, talks about sending a poem or is a phone's footer. None
     of these is under Limits.
   - Seen: each is missing from the booklet, with 0 slips. It's in set-aside.txt.
3. **A school's disclaimer makes an unrelated message replace a poem.**
   - Input: two messages, with the subjects "Poem" and "Another poem". The first has POEM, and the second
     "a yellow dog / sleeps by our gate / dreaming of bones / until we get home". Each ends with a gap and
     "This message is from a student of Northside School District. / It is intended only for the named
     recipient. / If you have received it in error, please notify the sender."
   - Right: both poems are printed, since they share no word. README.md only warns that a disclaimer can
     be printed, or hide wraps.
   - Seen: only the second is printed, with 0 slips. A reply of "Did you get it?" above that disclaimer
     replaces the poem too (compare rule 8), though with a slip. A `footer` answer restores the two poems.
4. **A title and a poet's name lose their punctuation.**
   - Input: `Subject: =?iso-8859-1?Q?Mom=92s_Garden_=96_June?=` and
     `From: =?iso-8859-1?Q?Se=E1n_O=92Brien?= <s@s.example>`.
   - Right: "Mom’s Garden – June", by "Seán O’Brien". The spec never alters punctuation, NOTES.md reads
     these codes as Windows's punctuation, and the same byte in the same message's body is printed as ’.
   - Seen: "Moms Garden June", by "Seán OBrien", with no slip and nothing in set-aside.txt.
5. **One Windows character turns a whole Japanese poem into garbage, with no slip.**
   - Input: `charset=iso-2022-jp`, with the lines "雨がふる / ① / やねのうえ / よる", where ① is the bytes
     `ESC $ B - ! ESC ( B`. Without that line, the poem is printed correctly.
   - Right: the poem (rule 1), or else the slip about a guessed character set.
   - Seen: `$B1+$,$U$k(B` and three more such lines, with 0 slips and exit code 0.
6. **Pasted HTML loses its indents and breaks.**
   - Input: a message with only a formatted version, of three lines. The second is
     `<p style="margin:0"><span style="white-space-collapse: preserve;">     upon the roof</span></p>`.
   - Right: the indent that a browser shows (rule 2). It's in the element's own style, and not in a sheet.
   - Seen: no indent, and no slip. A whole poem in one such span is run together as one line, and its
     slip only says that it may be a note.
7. **Chat is printed as a poem without the slip that NOTES.md promises.**
   - Input: POEM with the subject "My poem", and then a reply, "Re: My poem", of "Thank You!", a gap, and
     "I am glad that you liked it. / See you on Monday."
   - Right: "chat that opens with a lone "Thank You!" is printed, with a slip", as it is under "Re: Rain".
   - Seen: it's printed as a second poem, with 0 slips.
8. **The index of titles is out of order.**
   - Input: "Rain" by Zoe Park, "Rain Dance" by Ana Ruiz and "Rain at Night" by Ben Ito.
   - Right: "Rain" comes first.
   - Seen: "Rain at Night", "Rain Dance", "Rain".

### For the owner to decide
These look deliberate, or are named in README.md or NOTES.md, but could hurt. I saw each, and there was no
slip unless it says so.

**Running heads**
- At `--height 10`, a later page with a stanza of 8 rows has no head, so a loose sheet doesn't say whose it
  is. With 7 rows the head touches the stanza, and looks like its first line.
- At that height, a poem of one five-line stanza has its heading alone on a page, and all its lines under
  "(continued)".

**Lines or poems that are left out**
- No answer can bring back what's taken as quoted mail or a signature. That takes a poem's lines below a
  divider typed as "-- ", a line that starts with ">" or "From: the sea / Date: every night" in a reply to
  the call for poems, and a student's own poem that she forwards.
- A couplet of two sentences, sent as a reply to the call for poems, is left out. So is a short reply that
  corrects a line. The summary counts both.
- "Dear Mr. President," is cut if a phone's footer follows the poem. So is a last line "love" in a greeted
  letter, and the "Corrected" of the subject "Corrected Vision".
- Two children who both send "Rain" as "Ruiz Family" lose the earlier poem, with a slip.
- A folder that holds only a file named mbox, as Apple Mail exports, gives an empty booklet and exit code 0.

**What's printed wrongly**
- A plain message that was cut off is printed as it stands.
- A slow clock has the old draft printed, and a forged From line can replace a poem.
- A wide "CAUTION" banner is printed, and the wraps below it are kept as the poet's. So is a wrap whose
  second row the mail program indented.
- An indent in a style sheet is lost, and so are the columns of a poem for two voices in a table. Words that
  were struck out are printed beside their replacements.
- Under the subject "My poem", a lone first line of short words, "I do not know what to say", becomes the
  title.
- The message that a Spanish Outlook quotes ("De:", "Enviado:") is printed as part of the poem.
