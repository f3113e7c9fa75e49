From: ana@school.example
Subject: Unread

rain
