


  Class Poetry Anthology
  ──────────────────────
  3 poems

  A row that starts with ↳
  continues the line above it.






                                               1
  Tin Roof
  ────────
  by Ana Ruiz

  The rain comes knocking
  like it lives here,
      and i let it.

  All night it counts the nails my grandfather
↳     drove in, one by one by One.





                                               2
  Dear Moon
  ─────────
  by Ben Okafor

  Dear Moon,
       you’ve left your light on
            again.

  Sincerely,
  The Sea





                                               3
  Bus Stop
  ────────
  by Zoë Park

  From here I can see the whole street holding
↳     its breath under the new snow
  and one dog
  who hasn't heard.







                                               4
