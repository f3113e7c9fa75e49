From: Mia Cole <mia@school.example>
To: Dana Lee <lee@school.example>
Subject: Dishes
Date: 9 Jan 2027 09:00:00 +0000
Received: by school.example; 5 Jan 2027 09:00:00 +0000

my sister hums a song
while drying every plate
and the kitchen listens

