From zoe@school.example Mon Jan  4 09:00:00 2027
Received: from phone by school.example; Mon, 4 Jan 2027 09:00:05 +0000
From: =?utf-8?q?Zo=C3=AB_Park?= <zoe@school.example>
To: Dana Lee <lee@school.example>
Subject: =?iso-8859-1?q?Caf=E9?=
Date: Mon, 4 Jan 2027 10:00:00 +0100
Content-Type: text/plain; charset=iso-8859-1; format=flowed; delsp=yes
Content-Transfer-Encoding: quoted-printable

=93Caf=E9=94
>From the hills

From the sea

From ben@school.example Mon Jan  4 09:00:00 2027
From: ben@school.example
Date: some day
In-Reply-To: <1@school.example>
Content-Type: multipart/mixed; boundary=outer

--outer
Content-Type: multipart/alternative; boundary=inner

--inner
Content-Type: text/plain; charset=runes
Content-Transfer-Encoding: quoted-printable

na=EFve
--inner
Content-Type: text/html; charset=utf-8

<P class=a>na&iuml;ve</P>
--inner--
--outer
Content-Type: text/plain
Content-Disposition: attachment; filename=draft.txt

an old draft
--outer--

From cy@school.example Mon Jan  4 09:00:00 2027
From: cy@school.example
Content-Type: multipart/alternative; boundary=b

--b
Content-Type: text/plain

cut off in the mi
