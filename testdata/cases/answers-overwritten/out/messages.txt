message 1 ana@school.example
drop
