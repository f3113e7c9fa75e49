From: Zoe Park <zoe@school.example>
To: Dana Lee <lee@school.example>
Subject: Snow
Date: 6 Jan 2027 09:00:00 +0000

snow on the bus stop
nobody speaks at all
one dog barks at it

