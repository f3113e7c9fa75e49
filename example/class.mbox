From lee@school.example Mon Jan  4 08:00:00 2027
From: Dana Lee <lee@school.example>
To: Class 8B <8b@school.example>
Subject: Winter anthology
Date: Mon, 4 Jan 2027 08:00:00 +0000

Dear all,

Send me a poem by Friday.
Any length will do.

From ana@school.example Mon Jan  4 09:00:00 2027
From: Ana Ruiz <ana@school.example>
To: Dana Lee <lee@school.example>
Subject: Poem: Tin Roof
Date: Mon, 4 Jan 2027 09:00:00 +0000

Hi Ms. Lee,

The rain comes knocking
like it lives here,
    and i let it.

Thanks,
Ana

From ana@school.example Tue Jan  5 09:00:00 2027
From: Ana Ruiz <ana@school.example>
To: Dana Lee <lee@school.example>
Subject: Re: Poem: Tin Roof
Date: Tue, 5 Jan 2027 09:00:00 +0000
In-Reply-To: <1@school.example>
Content-Type: multipart/alternative; boundary=b

--b
Content-Type: text/plain; charset=utf-8

Please use this version!

The rain comes knocking
like it *lives* here,
    and i let it.

All night it counts the nails my grandfather drove in, one by one by
One.

On Mon, Jan 4, 2027 at 9:00 AM Ana Ruiz <ana@school.example> wrote:

> The rain comes knocking
--b
Content-Type: text/html; charset=utf-8

<div dir="ltr">Please use this version!<div><br></div><div>The rain comes knocking</div><div>like it
<b>lives</b> here,</div><div>&nbsp; &nbsp; and i let it.</div><div><br></div><div>All night it counts
the nails my grandfather drove in, one by one by One.</div></div><br><div class="gmail_quote"><div
class="gmail_attr">On Mon, Jan 4, 2027 at 9:00 AM Ana Ruiz &lt;ana@school.example&gt; wrote:<br></div>
<blockquote class="gmail_quote">The rain comes knocking</blockquote></div>
--b--

From ben@school.example Tue Jan  5 10:00:00 2027
From: "Okafor, Ben" <ben@school.example>
To: Dana Lee <lee@school.example>
Subject: RE: Winter anthology
Date: Tue, 5 Jan 2027 10:00:00 +0000
Content-Type: multipart/alternative; boundary=b

--b
Content-Type: text/plain; charset=windows-1252
Content-Transfer-Encoding: quoted-printable

Dear Moon



Dear Moon,

you=92ve left your light on

again.



Sincerely,

The Sea



From: Dana Lee
Sent: Monday, January 4, 2027 8:00 AM

Send me a poem by Friday.
--b
Content-Type: text/html; charset=windows-1252

<html><head><meta charset="windows-1252"><style><!-- p.MsoNormal {margin:0in} --></style></head>
<body><div class=WordSection1><p class=MsoNormal><b>Dear Moon<o:p></o:p></b></p>
<p class=MsoNormal><o:p>&nbsp;</o:p></p><p class=MsoNormal>Dear Moon,<o:p></o:p></p>
<p class=MsoNormal style='margin-left:.5in'>you&#8217;ve left your
light on<o:p></o:p></p><p class=MsoNormal style='margin-left:1.0in'>again.<o:p></o:p></p>
<p class=MsoNormal><o:p>&nbsp;</o:p></p><p class=MsoNormal>Sincerely,</p><p class=MsoNormal>The Sea</p>
<p class=MsoNormal><o:p>&nbsp;</o:p></p><div style='border-top:solid #E1E1E1 1.0pt'>
<p class=MsoNormal><b>From:</b> Dana Lee<br><b>Sent:</b> Monday, January 4, 2027 8:00 AM</p></div>
<p class=MsoNormal>Send me a poem by Friday.</p></div></body></html>
--b--

From zoe@school.example Tue Jan  5 11:00:00 2027
From: =?utf-8?q?Zo=C3=AB_Park?= <zoe@school.example>
To: lee@school.example
Subject: my poem
Date: Tue, 5 Jan 2027 11:00:00 +0000

Bus Stop

>From here I can see the whole street holding its breath under the new
snow
and one dog
who hasn't heard.

Sent from my iPhone
