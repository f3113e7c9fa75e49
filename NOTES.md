# Notes

## Open questions
- **How is a proof slip answered?** The spec doesn't say. A slip shows the guess that was printed,
  and the poet corrects it by sending the poem again.
- **What makes two messages the same poem?** The spec doesn't say. They have to come from one
  address, and have the same title or mostly the same words.
- **Can a message hold several poems?** It's taken to hold one, since a heading inside a poem looks
  just like a second title.

## Rules that must always hold
1. My poem's spelling, capitals and punctuation are printed as I sent them.
2. My line breaks, indents and stanzas are kept, and the mail program's are taken out. Where that
   was a guess, there's a proof slip.
3. Nothing that I wrote vanishes: it's in the booklet, or it's listed as set aside.
4. My latest revision is the one that's printed, and nobody else's mail can displace my poem.
5. A stanza that fits on one page is never split across two.
6. No line runs off the page, and a break that the page forced never looks like one of mine.
7. The index sends me to the page where my poem starts.
