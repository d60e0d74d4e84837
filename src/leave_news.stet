// Mails the holder of leave when it ends early, is put on hold or is good again.
