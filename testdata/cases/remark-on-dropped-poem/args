class.mbox out --answers answers.txt --height 10
