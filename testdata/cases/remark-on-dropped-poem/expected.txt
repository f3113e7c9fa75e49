exit code 0
==> stdout
Printed 1 poem on 3 pages, with 0 proof slips. No poem was taken from 2 messages: see set-aside.txt.
==> stderr
==> out/booklet.txt


  Class Poetry Anthology
  ──────────────────────
  1 poem

  A row that starts with ↳
  continues the line above it.

                                                               1
  Untitled
  ────────
  by Ana Ruiz






  (new stanza follows)                                         2
  the rain comes down
  upon the roof
  and all night long
  I hear it fall
  until the morning




                                                               3
==> out/index.txt
  Index of poets
  ──────────────
  Ana Ruiz: Untitled ......................................... 2

  Index of titles
  ───────────────
  Untitled (Ana Ruiz) ........................................ 2

  Index of first lines
  ────────────────────
  the rain comes down ........................................ 2
==> out/messages.txt
message 1 ana@school.example
# “Rain”: no poem

message 2 ana@school.example
# “Re: Rain”: on page 2

message 3 ana@school.example
# “Re: Rain”: no poem
==> out/set-aside.txt
Message 1, from Ana Ruiz <ana@school.example>: Rain
  No poem was taken from this message.
  Text:
    | the rain comes down
    | upon the roof
    | and all night long
    | I hear it fall

Message 2, from Ana Ruiz <ana@school.example>: Re: Rain
  The subject isn't printed as it was sent.

Message 3, from Ana Ruiz <ana@school.example>: Re: Rain
  No poem was taken from this message.
  Text:
    | Please leave it out of the book.
    | It is about my parents splitting up.
    | I do not want the class to know.
==> out/slips.txt
  Nothing is in doubt.
