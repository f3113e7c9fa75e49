From: ana@school.example
Subject: First

rain
