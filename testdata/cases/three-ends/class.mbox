From x@school.example Mon Jan  4 09:00:00 2027
From: Ana Ruiz <ana@school.example>
To: Dana Lee <lee@school.example>
Subject: Rain
Date: 4 Jan 2027 09:00:00 +0000

the rain comes down
upon the roof
and all night long
I hear it fall
- Ana

Sent from my iPhone

From x@school.example Mon Jan  4 09:00:00 2027
From: Ben Okafor <ben@school.example>
To: Dana Lee <lee@school.example>
Subject: Dog
Date: 4 Jan 2027 09:00:00 +0000

Hi Ms. Lee, I wrote this on the bus

a yellow dog
sleeps by our gate
dreaming of bones
until we get home

Thanks,
Ben

From x@school.example Mon Jan  4 09:00:00 2027
From: Zoe Park <zoe@school.example>
To: Dana Lee <lee@school.example>
Subject: Snow
Date: 4 Jan 2027 09:00:00 +0000

snow on the bus stop
nobody speaks at all
one dog barks at it

Thanks,
Zoe

P.S. I am away on Friday

