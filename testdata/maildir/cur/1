From: ana@school.example
Subject: Read

rain
