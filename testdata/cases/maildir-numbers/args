mail out --teacher LEE@school.example --answers answers.txt --height 10
