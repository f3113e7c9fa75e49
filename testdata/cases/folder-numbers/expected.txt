exit code 0
==> stdout
Printed 3 poems on 4 pages, with 0 proof slips. No poem was taken from 1 message: see set-aside.txt.
==> stderr
==> out/booklet.txt









  Class Poetry Anthology
  ──────────────────────
  3 poems

  A row that starts with ↳
  continues the line above it.
































                                                               1
  Rain
  ────
  by Ana Ruiz

  the rain comes down
  upon the roof
  and all night long
  I hear it fall







































                                                               2
  Dishes
  ──────
  by Mia Cole

  my sister hums a song
  while drying every plate
  and the kitchen listens








































                                                               3
  Snow
  ────
  by Zoe Park

  snow on the bus stop
  nobody speaks at all
  one dog barks at it








































                                                               4
==> out/index.txt
  Index of poets
  ──────────────
  Ana Ruiz: Rain ............................................. 2
  Mia Cole: Dishes ........................................... 3
  Zoe Park: Snow ............................................. 4

  Index of titles
  ───────────────
  Dishes (Mia Cole) .......................................... 3
  Rain (Ana Ruiz) ............................................ 2
  Snow (Zoe Park) ............................................ 4

  Index of first lines
  ────────────────────
  my sister hums a song ...................................... 3
  snow on the bus stop ....................................... 4
  the rain comes down ........................................ 2
==> out/messages.txt
message 1 ana@school.example
# “Rain”: on page 2

message 2 mia@school.example
# “Dishes”: on page 3

message 3 ben@school.example
# “Dog”: no poem

message 4 zoe@school.example
# “Snow”: on page 4
==> out/set-aside.txt
Message 3, from Ben Okafor <ben@school.example>: Dog
  No poem was taken from this message.
  Text:
    | a yellow dog
    | sleeps by our gate
    | dreaming of bones
    | until we get home
==> out/slips.txt
  Nothing is in doubt.
