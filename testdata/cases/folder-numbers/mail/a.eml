From: Ben Okafor <ben@school.example>
To: Dana Lee <lee@school.example>
Subject: Dog
Date: 6 Jan 2027 09:00:00 +0000

a yellow dog
sleeps by our gate
dreaming of bones
until we get home

