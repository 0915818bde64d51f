# Notes

## Open questions about the spec
- **Which subset?** The spec names no commands. We take IMAP4rev1 (RFC 3501), as much of it as an
  ordinary client needs to read, search, mark, file and purge mail. Folders can't be deleted or
  renamed.
- **How do mail and users get there?** The spec doesn't say. Mail comes in by APPEND, and the
  operator adds users from the command line.
- **Are folders shared by the office?** We assume not: each user has their own. Several clients may
  sign in as one user at once.
- **Does a folder that's open only for reading freeze its flags for everyone?** We assume not. That
  client changes none, but it's told of the changes that other clients make.

## Rules that must always hold
1. If my client applies the purge notices in the order they were sent, it has exactly the server's
   list.
2. A position means the message that my client thinks it does, whatever other clients have purged.
3. A permanent number is never given to a second message in a folder, even after a purge or a crash.
4. Opening a folder only for reading never changes a flag or purges a message.
5. Mail that the server has accepted stays, byte for byte, until it's marked deleted and purged.
6. Nobody sees or changes my mail without my password.
7. A search finds exactly the messages that meet its conditions.
