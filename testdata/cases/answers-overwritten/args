class.mbox out --answers out/messages.txt
