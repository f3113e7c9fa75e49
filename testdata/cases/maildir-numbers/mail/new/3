From: Ana Ruiz <ana@school.example>
To: Dana Lee <lee@school.example>
Subject: Rain
Date: 4 Jan 2027 09:00:00 +0000

the rain comes down
upon the roof
and all night long
I hear it fall

