  Proof slip for Ana Ruiz
  ───────────────────────
  Tin Roof, on page 2, from message 3

  It isn't clear where the greeting ends and the
  poem begins. Check the first lines.

  If anything is wrong, send the whole poem
  again.

- - - - - - - - - - - - - - - - - - - - - - - -

  Proof slip for Ben Okafor
  ─────────────────────────
  Dear Moon, on page 3, from message 4

  It isn't clear where the poem ends and the
  sign-off begins. Check the last lines.

  The first line stood alone, so it was taken as
  the title.

  If anything is wrong, send the whole poem
  again.

- - - - - - - - - - - - - - - - - - - - - - - -

  Proof slip for Zoë Park
  ───────────────────────
  Bus Stop, on page 4, from message 5

  Line 1: The email broke a full line here. That
  looks like the mail program, so it was joined.
      breath under the new ‖ snow

  If anything is wrong, send the whole poem
  again.
