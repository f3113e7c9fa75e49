message 2 ana@school.example
# “Poem: Tin Roof”: replaced by message 3

message 3 ana@school.example
# “Re: Poem: Tin Roof”: on page 2

message 4 ben@school.example
# “RE: Winter anthology”: on page 3

message 5 zoe@school.example
# “my poem”: on page 4
