# Ana's "Please use this version!" isn't part of her poem.
message 3 ana@school.example
first The rain

# Ben says that his title and his last lines are right.
message 4 ben@school.example
ok

# Zoë meant "snow" to have a line to itself.
message 5 zoe@school.example
break the new | snow
