mail out --answers answers.txt
