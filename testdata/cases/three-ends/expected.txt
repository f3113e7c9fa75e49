exit code 0
==> stdout
Printed 3 poems on 5 pages, with 2 proof slips.
==> stderr
==> out/booklet.txt


  Class Poetry Anthology
  ──────────────────────
  3 poems

  A row that starts with ↳
  continues the line above it.

                                                               1
  Rain
  ────
  by Ana Ruiz






  (new stanza follows)                                         2
  the rain comes down
  upon the roof
  and all night long
  I hear it fall
  - Ana




                                                               3
  Dog
  ───
  by Ben Okafor

  a yellow dog
  sleeps by our gate
  dreaming of bones
  until we get home

                                                               4
  Snow
  ────
  by Zoe Park

  snow on the bus stop
  nobody speaks at all
  one dog barks at it


                                                               5
==> out/index.txt
  Index of poets
  ──────────────
  Ana Ruiz: Rain ............................................. 2
  Ben Okafor: Dog ............................................ 4
  Zoe Park: Snow ............................................. 5

  Index of titles
  ───────────────
  Dog (Ben Okafor) ........................................... 4
  Rain (Ana Ruiz) ............................................ 2
  Snow (Zoe Park) ............................................ 5

  Index of first lines
  ────────────────────
  a yellow dog ............................................... 4
  snow on the bus stop ....................................... 5
  the rain comes down ........................................ 2
==> out/messages.txt
message 1 ana@school.example
# “Rain”: on page 2

message 2 ben@school.example
# “Dog”: on page 4

message 3 zoe@school.example
# “Snow”: on page 5
==> out/set-aside.txt
Message 1, from Ana Ruiz <ana@school.example>: Rain
  Sign-off:
    | Sent from my iPhone

Message 2, from Ben Okafor <ben@school.example>: Dog
  Greeting:
    | Hi Ms. Lee, I wrote this on the bus
  Sign-off:
    | Thanks,
    | Ben

Message 3, from Zoe Park <zoe@school.example>: Snow
  Sign-off:
    | Thanks,
    | Zoe
    |
    | P.S. I am away on Friday
==> out/slips.txt
  Proof slip for Ben Okafor
  ─────────────────────────
  Dog, on page 4, from message 2

  It isn't clear where the greeting ends and the poem begins.
  Check the first lines.

  If anything is wrong, send the whole poem again.

- - - - - - - - - - - - - - - - - - - - - - - - - - - - - - - -

  Proof slip for Zoe Park
  ───────────────────────
  Snow, on page 5, from message 3

  It isn't clear where the poem ends and the sign-off begins.
  Check the last lines.

  If anything is wrong, send the whole poem again.
