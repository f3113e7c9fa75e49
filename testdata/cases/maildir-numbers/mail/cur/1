From: Dana Lee <lee@school.example>
To: Dana Lee <lee@school.example>
Subject: Poems
Date: 3 Jan 2027 09:00:00 +0000

Send me a poem by Friday.
Any length will do.
It need not rhyme.

