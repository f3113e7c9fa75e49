message 2 ana@school.example
drop
