From x@school.example Mon Jan  4 09:00:00 2027
From: Ana Ruiz <ana@school.example>
To: Dana Lee <lee@school.example>
Subject: Rain
Date: 4 Jan 2027 09:00:00 +0000

the rain comes down
upon the roof
and all night long
I hear it fall

From x@school.example Mon Jan  4 09:00:00 2027
From: Ana Ruiz <ana@school.example>
To: Dana Lee <lee@school.example>
Subject: Re: Rain
Date: 5 Jan 2027 09:00:00 +0000
In-Reply-To: <1@school.example>
Content-Type: text/html

<div class="protonmail_quote"><div>On Monday, Ms. Lee wrote:</div><blockquote class="protonmail_quote" type="cite">Can you add a line?</blockquote><div>the rain comes down</div><div>upon the roof</div><div>and all night long</div><div>I hear it fall</div><div>until the morning</div></div>

From x@school.example Mon Jan  4 09:00:00 2027
From: Ben Okafor <ben@school.example>
To: Dana Lee <lee@school.example>
Subject: Dog
Date: 4 Jan 2027 09:00:00 +0000
Content-Type: text/html

<div>a yellow dog</div><div>sleeps by our gate</div><div>dreaming of bones</div><div>until we get home</div><br><div class="gmail_quote"><div>---------- Mensaje reenviado ---------</div><blockquote class="gmail_quote">When is it due?</blockquote><div>Send it by Friday.</div><div>Any length will do.</div></div>

