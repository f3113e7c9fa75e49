From: Ana Ruiz <ana@school.example>
To: Dana Lee <lee@school.example>
Subject: Rain

the rain comes down
upon the roof
and all night long
I hear it fall

