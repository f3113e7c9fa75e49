From: ZoУЋ
 Park <zoe@school.example>
To: :;<
Subject: Cafщ
Date: 31 Dec 9999 23:00 -2300
Content-Type: text/plain; charset=gb2312

щFгъ