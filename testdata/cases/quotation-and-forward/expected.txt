exit code 0
==> stdout
Printed 2 poems on 4 pages, with 0 proof slips.
==> stderr
==> out/booklet.txt


  Class Poetry Anthology
  ──────────────────────
  2 poems

  A row that starts with ↳
  continues the line above it.

                                                               1
  Rain
  ────
  by Ana Ruiz






  (new stanza follows)                                         2
  the rain comes down
  upon the roof
  and all night long
  I hear it fall
  until the morning




                                                               3
  Dog
  ───
  by Ben Okafor

  a yellow dog
  sleeps by our gate
  dreaming of bones
  until we get home

                                                               4
==> out/index.txt
  Index of poets
  ──────────────
  Ana Ruiz: Rain ............................................. 2
  Ben Okafor: Dog ............................................ 4

  Index of titles
  ───────────────
  Dog (Ben Okafor) ........................................... 4
  Rain (Ana Ruiz) ............................................ 2

  Index of first lines
  ────────────────────
  a yellow dog ............................................... 4
  the rain comes down ........................................ 2
==> out/messages.txt
message 1 ana@school.example
# “Rain”: replaced by message 2

message 2 ana@school.example
# “Re: Rain”: on page 2

message 3 ben@school.example
# “Dog”: on page 4
==> out/set-aside.txt
Message 1, from Ana Ruiz <ana@school.example>: Rain
  “Rain”, which message 2 replaced:
    | the rain comes down
    | upon the roof
    | and all night long
    | I hear it fall

Message 2, from Ana Ruiz <ana@school.example>: Re: Rain
  Quotation or signature:
    | On Monday, Ms. Lee wrote:
    |     Can you add a line?

Message 3, from Ben Okafor <ben@school.example>: Dog
  Quotation or signature:
    | ---------- Mensaje reenviado ---------
    |     When is it due?
    | Send it by Friday.
    | Any length will do.
==> out/slips.txt
  Nothing is in doubt.
