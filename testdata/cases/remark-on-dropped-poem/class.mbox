From x@school.example Mon Jan  4 09:00:00 2027
From: Ana Ruiz <ana@school.example>
To: Dana Lee <lee@school.example>
Subject: Rain
Date: 4 Jan 2027 09:00:00 +0000

the rain comes down
upon the roof
and all night long
I hear it fall

From x@school.example Mon Jan  4 09:00:00 2027
From: Ana Ruiz <ana@school.example>
To: Dana Lee <lee@school.example>
Subject: Re: Rain
Date: 5 Jan 2027 09:00:00 +0000
In-Reply-To: <1@school.example>

the rain comes down
upon the roof
and all night long
I hear it fall
until the morning

From x@school.example Mon Jan  4 09:00:00 2027
From: Ana Ruiz <ana@school.example>
To: Dana Lee <lee@school.example>
Subject: Re: Rain
Date: 6 Jan 2027 09:00:00 +0000
In-Reply-To: <1@school.example>

Please leave it out of the book.
It is about my parents splitting up.
I do not want the class to know.

