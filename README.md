# mailroom

A small IMAP server, with which an office reads its stored mail from ordinary clients. Each user has their own folders, and can search them, fetch headers, parts or byte ranges, set flags and purge, from several clients at once.

## Running it
Build it, add a user and start it. The mail is kept in `data/`, or the folder that `--data` names.

    stet build
    echo 'correct horse' | tmp/main set-password ann
    tmp/main serve --listen 127.0.0.1:1143

Mail comes in by APPEND, so you can drag it in with a mail client, or use curl:

    printf 'From: cy@example.com\r\nSubject: Lunch\r\n\r\nAt noon?\r\n' > /tmp/lunch.eml
    curl -u 'ann:correct horse' imap://127.0.0.1:1143/INBOX -T /tmp/lunch.eml
    curl -u 'ann:correct horse' imap://127.0.0.1:1143/INBOX -X 'SEARCH OR FROM cy (UNSEEN LARGER 9000)'
    curl -u 'ann:correct horse' 'imap://127.0.0.1:1143/INBOX;UID=1;SECTION=TEXT;PARTIAL=3.4'

- **For other machines,** add `--certificate chain.pem --key key.pem`, and set their clients to SSL/TLS. Without that, passwords and mail cross the network in the clear.
- **To add a user or change a password,** stop the server first.
- **After you put back an older copy of the data,** run `tmp/main restored` before you serve it. Clients then forget the permanent numbers that they know, some of which will be given out again.

## The protocol
It's IMAP4rev1 (RFC 3501), with LITERAL+, UIDPLUS and UNSELECT.

| When | Commands |
|-|-|
| Always | CAPABILITY, NOOP, LOGOUT, and LOGIN to sign in |
| Signed in | SELECT, EXAMINE, LIST, LSUB, STATUS, CREATE, SUBSCRIBE, UNSUBSCRIBE, APPEND |
| With a folder open | SEARCH, FETCH, STORE, COPY and EXPUNGE, each also after UID; CHECK, CLOSE, UNSELECT |

It has no DELETE, RENAME, AUTHENTICATE, STARTTLS or IDLE. NOTES.md has its limits, and what it does where the RFC leaves a choice.

## What's proved
- **Purge notices.** Unless a response has to hold them back, a client that applies its notices in order ends up with exactly the list that the session read from the folder, flags included. Each notice names a position that the client has at that moment. While lists are in order and grow only at their end, no notice purges a message that's still there. Reading that list in order and writing the notices as text are only tested.
- **Positions.** No purge is announced during a command that holds positions still. That FETCH, STORE and SEARCH are those commands, and that each position finds the right message, is only tested.
- **Permanent numbers.** A new message's number is never below its folder's next number, which moves past it and never falls. So none is reused.
- **Reading.** In a folder that's open only for reading, FETCH, STORE, SEARCH and EXPUNGE save nothing, and COPY leaves every existing message as it was. That EXAMINE opens a folder that way is only tested.
- **Mail stays.** Only a message's flags ever change, and a message is removed only if it's marked deleted.
- Adding or removing flags leaves a message's other flags alone, and a byte range is cut at just the offsets that it names.

The proofs take the store library's word for what it saves. One more rule is checked on every change: a message's bytes stay as they are until its last copy is purged.

The rest is only tested. That includes signing in, keeping users apart, parsing and fetching. Searches are compared with a plain model, and so are the pictures of three clients that share a folder. APPEND, COPY and EXPUNGE are tried against crashes and a failing disk. The scripts in test/ run the built server with Python's IMAP client, which needs python3 and openssl. No desktop or phone client has been tried.

## The code
- **main**, **talk**, **requests** and **session** start the server and run each connection.
- **command**, **syntax**, **conditions**, **number_sets**, **flags**, **dates** and **folder_names** parse commands, and **refusal** has the ways to refuse one.
- **folders** and **selected** carry them out, with **search**, **fetch**, **sections** and **structure**.
- **selection** keeps a client's picture of its folder, and **notices** brings that up to date.
- **state** and **messages** have the stored data and its rules.
