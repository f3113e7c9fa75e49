From x@school.example Mon Jan  4 09:00:00 2027
From: Ana Ruiz <ana@school.example>
To: Dana Lee <lee@school.example>
Subject: Rain
Date: 4 Jan 2027 09:00:00 +0000
Content-Type: text/plain; format=flowed

the rain comes knocking at the kitchen window like it has always lived 
here with us
and i let it in
and it stays
until morning

From x@school.example Mon Jan  4 09:00:00 2027
From: Zoe Park <zoe@school.example>
To: Dana Lee <lee@school.example>
Subject: Window
Date: 4 Jan 2027 09:00:00 +0000
Content-Type: multipart/alternative; boundary=b

--b
Content-Type: text/plain

the rain comes knocking at the kitchen window like it has always lived
here with us
and i let it in
and it stays
until morning

--b
Content-Type: text/html

<div>the rain comes knocking at the kitchen window like it has always lived here with us</div><div>and i let it in</div><div>and it stays</div><div>until morning</div>

--b--

From x@school.example Mon Jan  4 09:00:00 2027
From: Ben Okafor <ben@school.example>
To: Dana Lee <lee@school.example>
Subject: Dog
Date: 4 Jan 2027 09:00:00 +0000
Content-Type: text/html

<p class="MsoNormal">a yellow dog</p><p class="MsoNormal">sleeps by our gate</p><p class="MsoNormal">dreaming of bones</p><p class="MsoNormal">until we get home</p>

