From 
From: ana@school.example
Subject: Rain
Content-Type: multipart/alternative; boundary=b

--b

on the tin roof
--b--

From 
From: ben@school.example
Subject: Shifts

i waited

From midnight to 4:30 in 2020
Monday: nothing
