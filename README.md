# mailroom

A small IMAP server, with which an office reads its stored mail from ordinary clients.
