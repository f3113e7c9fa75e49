  Index of poets
  ──────────────
  Ana Ruiz: Tin Roof ......................... 2
  Ben Okafor: Dear Moon ...................... 3
  Zoë Park: Bus Stop ......................... 4

  Index of titles
  ───────────────
  Bus Stop (Zoë Park) ........................ 4
  Dear Moon (Ben Okafor) ..................... 3
  Tin Roof (Ana Ruiz) ........................ 2

  Index of first lines
  ────────────────────
  Dear Moon, ................................. 3
  From here I can see the whole street holding
↳     its breath under the new snow .......... 4
  The rain comes knocking .................... 2
