exit code 1
==> stdout
Printed 2 poems on 3 pages, with 0 proof slips. No poem was taken from 1 message: see set-aside.txt.
==> stderr
anthology: 1 damaged message was left out
==> out/booklet.txt


  Class Poetry Anthology
  ──────────────────────
  2 poems

  A row that starts with ↳
  continues the line above it.

                                                               1
  Rain
  ────
  by Ana Ruiz

  the rain comes down
  upon the roof
  and all night long
  I hear it fall

                                                               2
  Dog
  ───
  by Ben Okafor

  a yellow dog
  sleeps by our gate
  dreaming of bones
  until we get home

                                                               3
==> out/index.txt
  Index of poets
  ──────────────
  Ana Ruiz: Rain ............................................. 2
  Ben Okafor: Dog ............................................ 3

  Index of titles
  ───────────────
  Dog (Ben Okafor) ........................................... 3
  Rain (Ana Ruiz) ............................................ 2

  Index of first lines
  ────────────────────
  a yellow dog ............................................... 3
  the rain comes down ........................................ 2
==> out/messages.txt
message 1 ana@school.example
# “Rain”: on page 2

message 2 ana@school.example
# “Rain”: no poem

message 3 ben@school.example
# “Dog”: on page 3
==> out/set-aside.txt
Message 2, from Ana Ruiz <ana@school.example>: Rain
  No poem was taken from this message.
  Damaged:
    | part of it may be missing (CloseBoundaryNotFoundDefect)
  Text:
    | the rain comes down
    | upon the roof
    | and all night long
    | I hear it fall
    | until the morning
==> out/slips.txt
  Nothing is in doubt.
