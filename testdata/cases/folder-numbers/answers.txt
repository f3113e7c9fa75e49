message 1 ana@school.example
ok
message 2 mia@school.example
ok
message 3 ben@school.example
drop
message 4 zoe@school.example
ok
