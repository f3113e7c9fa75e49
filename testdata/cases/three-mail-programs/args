class.mbox out --width 100 --height 10
