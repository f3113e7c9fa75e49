exit code 0
==> stdout
Printed 1 poem on 2 pages, with 0 proof slips. No poem was taken from 1 message: see set-aside.txt.
==> stderr
==> out/booklet.txt


  Class Poetry Anthology
  ──────────────────────
  1 poem

  A row that starts with ↳
  continues the line above it.

                                                               1
  Rain
  ────
  by Ana Ruiz

  the rain comes down
  upon the roof
  and all night long
  I hear it fall

                                                               2
==> out/index.txt
  Index of poets
  ──────────────
  Ana Ruiz: Rain ............................................. 2

  Index of titles
  ───────────────
  Rain (Ana Ruiz) ............................................ 2

  Index of first lines
  ────────────────────
  the rain comes down ........................................ 2
==> out/messages.txt
message 2 ana@school.example
# “Rain”: no poem

message 3 ana@school.example
# “Rain”: on page 2
==> out/set-aside.txt
Message 2, from Ana Ruiz <ana@school.example>: Rain
  No poem was taken from this message.
  Text:
    | the rain comes down
    | upon the roof
    | and all night long
    | I hear it fall
    | until the morning
==> out/slips.txt
  Nothing is in doubt.
