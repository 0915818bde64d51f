# Notes

## Open questions about the spec
None.

## Rules that must always hold
1. If my client applies the purge notices in the order they were sent, it has exactly the server's
   list.
2. A position means the message that my client thinks it does, whatever other clients have purged.
3. Under one folder name and UIDVALIDITY, a permanent number never names a second message, even after
   a purge or a crash, and however folders are deleted, created or swapped. When a name's UIDVALIDITY
   changes, it rises.
4. Opening a folder only for reading never changes a flag, purges a message or takes mail out of it.
5. Mail that the server has accepted stays, byte for byte, in its folder or where it was moved, until
   it's marked deleted and purged or its folder is deleted.
6. Nobody sees or changes my mail without my password.
7. A search finds exactly the messages that meet its conditions, wherever their lines were broken.
8. `serve` and `restored` never begin a new store, and nor does `set-password` if it refuses the
   password.
9. Moving and renaming never lose or double a message, whatever other clients do and whenever the
   server crashes.
10. A MOVE, RENAME or DELETE happens whole or not at all, and one that's refused changes nothing.
11. `--keep-trash` never purges a message that has been in Trash for less than its TIME, or any mail
    in another folder. Without the option, it purges nothing.
12. Stored mail that can't be read never stops a running server, and each sound message can still be
    fetched.
13. A search by sender or recipient finds a message by any name or address that its ENVELOPE shows in
    that field.

## Other rules

### Signing in
- A user's name ignores case at sign-in. A password needs 8 characters, and can't be a common one.
- A wrong password closes the connection, and so does a BAD command before sign-in.
- After five wrong passwords for a name from one address, that address gets one try at the name
  every 1.5 s, and after about 30, one every 30 s. In between, even the right password gets
  `NO [UNAVAILABLE]`, and the connection stays open. That's so for a name that nobody has, too.
- But for five minutes after a password was checked and accepted from an address, it takes five
  different wrong ones to make it wait there. One wrong password, however often it's sent, doesn't.
- As a limit, a stranger at a user's own address can delay that user's sign-in, by guessing at their
  name or by taking every connection. Other addresses still get in.
- A client may be silent for a minute before it signs in, and for 35 minutes after.

### Positions, numbers and news
- News of a folder comes at the end of a command. While a purge can't be announced (in FETCH, STORE
  and SEARCH without UID), all other news of the folder waits with it.
- A command only acts on messages that its client has been told of, and `*` is the last of those. So
  `STORE 1:*` can't mark mail that has just arrived, and as a limit, `UID STORE 5:*` reaches back to
  number 4 if the client learned of 5 on another connection. But EXPUNGE and CLOSE purge all that's
  marked deleted, whoever marked it.
- The news comes first if a UID command mentions the number of a message that the client hasn't been
  told of, and has no `*` or position. So a number from another connection works. A silent STORE
  then reports its flags.
- If a position names a message that another client has purged, SEARCH leaves it out, and a silent
  STORE ignores it. FETCH and STORE do the other messages and end with NO, and COPY and MOVE do
  nothing.
- A position past the end gets BAD, except in SEARCH. A permanent number that names nothing is
  ignored.

### A folder that's open only for reading
- Its client is told of the changes that other clients make.
- That client gets NO for MOVE, for deleting the folder, and for renaming it if it's INBOX. It may
  rename any other folder, even the open one.

### Flags
- Only the five standard flags are kept. As a limit, keywords such as `$Junk` are dropped with an OK,
  even by APPEND. No message is ever `\Recent`, and an APPEND that has that flag gets BAD.

### Adding, copying and moving mail
- Mail goes into the folder that has the name when it's saved, and gets `NO [TRYCREATE]` if none does.
- Mail that's appended with no time gets the time in UTC. APPEND takes a time of 23:59:60, in its own
  zone or in UTC, as the second before. Any other time with 60 seconds or more gets BAD.
- MOVE (RFC 6851) gives messages new numbers, in order, even in the open folder, and they keep their
  flags and arrival times. It marks and purges nothing else, and needs no room in the quota. Its
  COPYUID comes before its purge notices.

### Folders
- A folder's name has up to 512 printable ASCII characters other than `*` and `%`, with `/` between
  its levels. Only INBOX ignores case.
- CREATE adds missing parents, and a new folder is subscribed. UNSUBSCRIBE of a name that doesn't
  exist gets OK.
- RENAME takes along the folders underneath, with their mail, numbers and subscriptions, and adds
  missing parents. It gets NO if the old name is missing, the new one exists or lies under it, a
  resulting name is invalid, or there would be too many folders.
- A client whose open folder is renamed carries on, and as a limit, isn't told. If another client
  rescues Trash by renaming it, the first one's "empty Trash" purges the renamed folder.
- Renaming INBOX moves all its mail into a new folder, which may lie under it, and numbers it from 1.
  INBOX stays, with its UIDVALIDITY, its next number and its subfolders.
- DELETE removes a folder, its subscription and all its mail. It gets NO for INBOX, a missing folder,
  or one with folders under it. If its client had the folder open, it's left with none open.
- Another client that has a deleted folder open gets BYE at NOOP, or at any command that needs an
  open folder, even CLOSE or UNSELECT. Other commands still work, and tell it that the mail has gone.
- Each RENAME of a folder other than INBOX, and each DELETE, adds one to the UIDVALIDITY that the
  user's new and renamed folders get, so each renamed folder's rises. `restored` raises every folder's
  to the time in seconds a day from now, or above the highest in the data if that's more.

### Trash, with `--keep-trash`
- A message's time in Trash starts when it's appended, copied or moved in, even from Trash, or when a
  RENAME makes its folder Trash.
- That time has two limits. It starts as the change begins, so a very large MOVE uses up some seconds
  of it before its OK. And a clock that's set forward can empty Trash with no warning.
- SELECT marks each message whose time is up as deleted and purges it in one step, so no client sees
  the mark, and no failure leaves it. The reply describes what's left.
- If that purge can't be saved, or the server can't tell whether it was, Trash opens with the mail
  that's left. A long one may be partly done, and the next SELECT carries on.

### Fetching
- A part that a message doesn't have is fetched as NIL.
- ENVELOPE gives the recipients of every To, Cc and Bcc field, in the order written, with repeats kept.
  Of any other repeated field, it gives the first.
- Date, In-Reply-To, Message-ID, Content-ID, Content-MD5 and Content-Language are described as the
  bytes that were written, in a literal if need be. Only a comment that isn't plain ASCII is left out,
  and any NUL. Elsewhere, as in a subject or a name, text that isn't ASCII is sent as encoded words.
- Once a message's BODYSTRUCTURE has reached 8 MiB, each further part is described as a plain file.
- As a limit, FETCH marks unseen messages seen one at a time, which is about 30 times slower than
  with PEEK.

### Searching
- A search for text ignores case but not accents, and looks at decoded text. A word that's sought
  needs no quotes, even if it isn't ASCII.
- Any run of spaces, tabs and line breaks counts as one space, in the decoded mail and in what's
  sought, even at either end. A no-break space isn't one of those. A match never runs from one
  header field, part or file name into the next.
- In From, Sender, Reply-To, To, Cc and Bcc, a search looks both at the field as it was written and at
  each name and address as ENVELOPE gives it, decoded. That goes for HEADER and TEXT too, and for an
  attached message. In any other field, a quote or a backslash is just a character.
- BODY covers text parts and attached messages, but not what other files hold. A multipart that can't
  be split is searched as text, and so is a bounce's `message/delivery-status` or
  `message/global-delivery-status` part.
- BODY and TEXT also look at each part's `filename` and `name`, decoded, even in an attached message
  or one that's just a file. A name that can't be decoded is searched as it was written.
- Attached messages that are encoded or nest very deeply are opened until that has taken four times
  the message's size. One that's left is searched undecoded, as a single text.
- A search by date goes by the date as it was written, in its own zone. Mail with no readable Date
  counts as sent on the day it arrived. A Date of 23:59:60 is on the day that's written, except in
  mail that was stored before the server could read leap seconds.
- A search has these limits:
  - HTML is searched as it's written, so `café` misses `caf&eacute;`, and `hello` misses `hel<b>lo</b>`.
  - In `format=flowed` text, a line break counts as a space even with `delsp=yes`, so a word that's
    broken there is missed. So is a phrase that wraps in quoted text, since the `>` comes between its
    words.
  - A file's name keeps the backslash of an escape, unless what's escaped is a quote. So
    `filename="a \(1\).pdf"` is searched with its backslashes, and is described with them too.
  - It doesn't see text before a multipart's first boundary or after its last, a part's
    Content-Description, `message/disposition-notification`, `message/global-headers`,
    `message/partial`, or text in UTF-32 or HZ-GB-2312.
  - It doesn't mend mislabeled mail: Latin-1 that's labeled UTF-8, an encoding that's written `"base64"`
    in quotes, a plain footer after base64, or a raw KOI8-R subject on a multipart.
  - Case isn't ignored by Turkish rules, so `istanbul` misses `İstanbul`, and `ışık` misses `IŞIK`.
  - A Date isn't readable if it has `10:00:00.123`, `10 : 00 : 00` or `2019-03-05T10:00:00Z`.
  - Each condition is tested on each message, so hundreds of them take seconds in a large folder.

### Failures and damage
- A COPY happens whole or not at all. A long STORE or EXPUNGE that fails may be partly done.
- If the server can't tell whether a change was saved, it says BYE and gives no result, unless that
  change was emptying Trash.
- While the disk is full, mail can still be read, but stays unseen.
- The NO for bytes that can't be read is `NO [UNAVAILABLE]`, and doesn't say which message is at fault.
  So as a limit, one such message stops its folder's searches of text until it's purged or moved. A
  FETCH has sent the messages before that one, and sends none after it.
- Neither a purge nor DELETE reads the mail, so they work on a message that's damaged, and on a disk
  whose reads fail. But bytes that can't be read can't be freed. The server waits ten seconds and goes
  on to the next message that has gone. It tries again after the rest, for as long as it runs.

### Sizes and quotas
- Each user may have 2,000 folders, 500,000 messages and 50 GiB. Each copy counts in full. A purge or
  a DELETE frees the quota at once, though the disk is freed afterward.
- A message may have 50 MiB, and its header 1 MiB. It's split into no more than 10,000 parts, and a
  search doesn't see those that are left.
- The rest of a command may have 64 KiB, a LIST pattern 1 KiB, and a search 1,000 levels. A line that's
  too long closes the connection.
