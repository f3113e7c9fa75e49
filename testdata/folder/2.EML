From: ana@school.example
Subject: Second

rain
