Message 2, from Ana Ruiz <ana@school.example>: Poem: Tin Roof
  Greeting:
    | Hi Ms. Lee,
  Sign-off:
    | Thanks,
    | Ana
  “Tin Roof”, which message 3 replaced:
    | The rain comes knocking
    | like it lives here,
    |     and i let it.

Message 3, from Ana Ruiz <ana@school.example>: Re: Poem: Tin Roof
  Greeting:
    | Please use this version!
  Quotation or signature:
    | On Mon, Jan 4, 2027 at 9:00 AM Ana Ruiz <ana@school.example> wrote:
    |     The rain comes knocking

Message 4, from Ben Okafor <ben@school.example>: RE: Winter anthology
  Quotation or signature:
    | From: Dana Lee
    | Sent: Monday, January 4, 2027 8:00 AM
    | Send me a poem by Friday.

Message 5, from Zoë Park <zoe@school.example>: my poem
  Sign-off:
    | Sent from my iPhone
