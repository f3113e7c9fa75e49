This isn't mail.
