From x@school.example Mon Jan  4 09:00:00 2027
From: Ana Ruiz <ana@school.example>
To: Dana Lee <lee@school.example>
Subject: Rain
Date: 4 Jan 2027 09:00:00 +0000

the rain comes down
upon the roof
and all night long
I hear it fall

From x@school.example Mon Jan  4 09:00:00 2027
From: Ana Ruiz <ana@school.example>
To: Dana Lee <lee@school.example>
Subject: Rain
Date: 5 Jan 2027 09:00:00 +0000
Content-Type: multipart/alternative; boundary=b

--b
Content-Type: text/plain

the rain comes down
upon the roof
and all night long
I hear it fall
until the morning

From x@school.example Mon Jan  4 09:00:00 2027
From: Ben Okafor <ben@school.example>
To: Dana Lee <lee@school.example>
Subject: Dog
Date: 4 Jan 2027 09:00:00 +0000

a yellow dog
sleeps by our gate
dreaming of bones
until we get home

