From: ana@school.example
Subject: Unread

snow
