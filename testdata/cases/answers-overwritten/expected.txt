exit code 2
==> stdout
==> stderr
anthology: the answers would be overwritten by messages.txt
==> out/messages.txt
message 1 ana@school.example
drop
