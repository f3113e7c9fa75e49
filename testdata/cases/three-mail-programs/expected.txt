exit code 0
==> stdout
Printed 3 poems on 4 pages, with 0 proof slips.
==> stderr
==> out/booklet.txt


  Class Poetry Anthology
  ──────────────────────
  3 poems

  A row that starts with ↳
  continues the line above it.

                                                                                                   1
  Rain
  ────
  by Ana Ruiz

  the rain comes knocking at the kitchen window like it has always lived here with us
  and i let it in
  and it stays
  until morning

                                                                                                   2
  Dog
  ───
  by Ben Okafor

  a yellow dog
  sleeps by our gate
  dreaming of bones
  until we get home

                                                                                                   3
  Window
  ──────
  by Zoe Park

  the rain comes knocking at the kitchen window like it has always lived here with us
  and i let it in
  and it stays
  until morning

                                                                                                   4
==> out/index.txt
  Index of poets
  ──────────────
  Ana Ruiz: Rain ................................................................................. 2
  Ben Okafor: Dog ................................................................................ 3
  Zoe Park: Window ............................................................................... 4

  Index of titles
  ───────────────
  Dog (Ben Okafor) ............................................................................... 3
  Rain (Ana Ruiz) ................................................................................ 2
  Window (Zoe Park) .............................................................................. 4

  Index of first lines
  ────────────────────
  a yellow dog ................................................................................... 3
  the rain comes knocking at the kitchen window like it has always lived here with us ............ 2
  the rain comes knocking at the kitchen window like it has always lived here with us ............ 4
==> out/messages.txt
message 1 ana@school.example
# “Rain”: on page 2

message 2 zoe@school.example
# “Window”: on page 4

message 3 ben@school.example
# “Dog”: on page 3
==> out/set-aside.txt
Nothing was set aside.
==> out/slips.txt
  Nothing is in doubt.
