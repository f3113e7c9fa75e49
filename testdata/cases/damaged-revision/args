class.mbox out --height 10
