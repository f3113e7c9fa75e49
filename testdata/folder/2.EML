From: ana@school.example
Subject: Second

snow
