# mailroom

Mailroom is a small IMAP server, with which an office reads its stored mail from ordinary mail clients. Each user has their own folders. They can search them, fetch headers, parts or byte ranges, set flags, purge and move mail, and rename and delete folders, from several clients at once. It doesn't send mail or receive it by SMTP, so mail comes in only when a client adds it.

## Running it
From the top of the project, build the program, add a user and start the server:

    stet build
    echo 'correct horse' | tmp/main set-password ann
    tmp/main serve --listen 127.0.0.1:1143

The second line warns that it's beginning a new store, which is as it should be. The third prints `listening on 127.0.0.1:1143`, and keeps the terminal until you stop it with Ctrl-C.

You can now point a mail client at that address and drag mail in. Or open a second terminal, and use curl to add a message, search for it and fetch four bytes of its text:

    printf 'From: cy@example.com\r\nSubject: Lunch\r\n\r\nAt noon?\r\n' > /tmp/lunch.eml
    curl -s -u 'ann:correct horse' imap://127.0.0.1:1143/INBOX -T /tmp/lunch.eml
    curl -s -u 'ann:correct horse' imap://127.0.0.1:1143/INBOX -X 'SEARCH OR FROM cy (UNSEEN LARGER 9000)'
    curl -s -u 'ann:correct horse' 'imap://127.0.0.1:1143/INBOX;UID=1;SECTION=TEXT;PARTIAL=3.4'

The search prints `* SEARCH 1`, and the fetch prints `noon`.

## The program's commands
| Command | What it does |
|-|-|
| `set-password USER` | It adds a user or changes their password, which it reads from standard input. Stop the server first. |
| `serve --listen HOST:PORT` | It serves mail clients until it's stopped. |
| `restored` | It makes an older copy of the data safe to serve, as described below. |

The mail is kept in `data/`, or in the folder that `--data` names. Only `set-password` begins a store there, once it has accepted the password. Where there's none, `serve` and `restored` name the folder and exit with 2.

To serve other machines, add `--certificate chain.pem --key key.pem` to `serve`, and set their clients to SSL/TLS. Without that, passwords and mail cross the network in the clear.

## What a client can send
The server speaks IMAP4rev1 (RFC 3501), with LITERAL+, MOVE, UIDPLUS and UNSELECT.

| When | Commands |
|-|-|
| Always | CAPABILITY, NOOP, LOGOUT, and LOGIN to sign in |
| Signed in | SELECT, EXAMINE, LIST, LSUB, STATUS, CREATE, RENAME, DELETE, SUBSCRIBE, UNSUBSCRIBE, APPEND |
| With a folder open | SEARCH, FETCH, STORE, COPY, MOVE and EXPUNGE, each also after UID; CHECK, CLOSE, UNSELECT |

AUTHENTICATE, STARTTLS and ID get `NO [CANNOT]`, and a command that the server doesn't know, such as IDLE, gets BAD. NOTES.md has the server's limits, and what it does where the RFC leaves a choice.

A message has a *position* in its folder, which shifts as others are purged, and a *permanent number* (its UID). A client may remember permanent numbers for as long as the folder's UIDVALIDITY stays the same.

## Looking after it
### Having Trash empty itself
Add `--keep-trash TIME` to `serve`, as in `--keep-trash 30d`. TIME is a whole number followed by `s`, `m`, `h` or `d`, from one second to 3,650 days. Whenever a client selects its top-level folder named exactly `Trash`, mail that has been there that long is purged first. Nothing runs on a timer, and EXAMINE purges nothing, so it still shows mail whose time is up.

The time in Trash runs on while the server is stopped, and while it runs without the option. Builds from before the option was added kept no such times. For mail that they stored, the time starts when a newer build first serves it, with or without the option.

### Putting back an older copy
- After you put back an older copy of the data, run `tmp/main restored`, with the same `--data`, before you serve it. Clients then forget the permanent numbers that they know, some of which will be given out again.
- Run `restored` too whenever the data may have lost its end. The server can't tell a log that was cut short from a crash, so it would give the lost messages' numbers to new ones.
- To get mail back from a copy's Trash, serve it without `--keep-trash`. The time runs on in a copy, and `restored` doesn't start it again, so with the option the first SELECT would purge the old mail.
- `restored` goes by the clock, since an older copy can't know which UIDVALIDITY was given out after it was made. If a user has averaged more than one RENAME or DELETE a second since the last `restored`, and an older copy is put back right then, a value could be given out twice. Those commands aren't slowed down to prevent that. A store that has never been restored has 86,400 to spare.
- Make a copy before you upgrade the program, if you may want to go back. A build from before `--keep-trash` was added refuses to open data that a newer one has served.

### If a file is damaged
The server keeps running, and serves the mail that's sound. A FETCH or SEARCH that needs the damaged bytes gets NO, and the log names the file, as in `store: 1234.table is damaged`. If it says that the file `couldn't be read from the disk`, check the disk first, since the server carries on by itself once reads work again.

1. **If a backup has a file of that name, put back just that file.** Stop the server, copy it into `data/store/`, and serve again. A table file never changes once it's written, so nothing is lost, and you needn't run `restored`. Don't delete the file, or the server won't start.
2. **Otherwise, get rid of the message.** It's the one that a client can't open. Mark it deleted and purge it, along with any copies, or delete its folder. Searches then work again. Small messages that lie side by side may be damaged together.
3. **Then move to a new store when you can,** since the file itself stays damaged. Its disk can't be freed, the log goes on complaining, and the store warns that it will come to refuse new mail. Begin one with `set-password --data`, serve it on another port, and copy the mail across with a client.

While mail that has gone can't be freed, the server logs `stored mail can't be read` at most once in ten seconds. The store adds lines of its own, as often as once a second. Damage to a file's index or to the store's own records keeps the server from starting, and then it takes a backup to mend it.

### Time and memory
- A MOVE, RENAME or DELETE is one change, and other clients' changes wait for it. Moving a full account's 500,000 messages, or renaming such an INBOX, takes about 15 s and 500 MB of memory.
- Deleting that many takes about 5 s, and emptying them from Trash takes 5 to 10 s. After a DELETE or any purge, the disk is freed in the background.
- Under a memory limit of 1 GB, many searches at once of very large texts may be cut off, since a search doesn't wait for memory.

## What's proved
The server is written in Stet, whose compiler proves claims about the code for every input. `stet prove` checks those below. The numbers are those of the rules in NOTES.md, and each entry says where its proof stops and tests take over. Three gaps run through all of them:
- It's only tested that a command is parsed correctly, and that a reply is worded correctly.
- It's only tested that a command acts on the folder that it names, and not on another of that user's.
- It's only tested that fair commands are accepted, since most proofs say nothing of a command that panics or is refused.

1. **Purge notices.** After any command that may announce purges, a client that applies its notices in order has exactly the folder's messages, in order and with their flags. That includes news that was held back earlier. Every notice is sent, in order, and names a position that the client has at that moment. None purges a message that's still there. That the client has the right flags after a FETCH or a silent STORE is only tested.
2. **Positions.** FETCH, STORE and SEARCH without UID never announce a purge or shift a position, and nor does a command that can't be parsed. No news comes before a command that has a position or a `*`. A set of positions or permanent numbers picks out just the messages that it names, among those that the client has been told of, and `*` is the last of those. FETCH and STORE go through all of the set and no others, COPY and MOVE are given just those, and UID EXPUNGE spares the rest. What COPY then saves, that EXPUNGE misses no deleted message, and that a number from another connection works are only tested.
3. **Permanent numbers.** A new message's number is never below its folder's next number, which moves past it and never falls. Once a message is purged, its number never names another in that folder, however many changes follow. A name's UIDVALIDITY never falls, and while it stays the same, a number never names a second message under that name, however folders are deleted, created or renamed. That replies give the right folder's UIDVALIDITY is only tested. None of this covers data that's put back from an older copy or cut short, though `restored` is proved to raise every UIDVALIDITY that the copy has.
4. **Reading.** EXAMINE saves nothing, even in Trash. It opens a folder only for reading, and it stays that way until it's closed or another SELECT or EXAMINE replaces it. Meanwhile that client can't set a flag, purge (even by CLOSE), move mail out of the folder or delete it. Its CREATE, SUBSCRIBE, UNSUBSCRIBE, APPEND and COPY leave every existing message as it was. It may still rename folders and delete others, and other clients may still change this one.
5. **Mail stays.** Only a message's flags ever change. It leaves its folder only if it's marked deleted, if its time in Trash is up, if the folder is deleted, or if the same change puts it somewhere else with the same bytes, flags and INTERNALDATE. Deleting a folder removes all of its messages and no others. A message's bytes are saved whole, and any range of them reads back the same. That they stay as they are until its last copy goes is checked on every change. Reading them from the connection and finding where a header or a part lies are only tested.
6. **Users.** A session gets its user once, when the library accepts a password against that user's own hash. Before that, no other command reads the stored data. Afterward it finds and lists only that user's folders, and reads messages only in those. A folder never changes its owner, and one that's deleted never comes back.
   - Other users' data makes no difference to the reply to STATUS, to how SELECT and EXAMINE describe a folder, to which mail in Trash has expired, to which folders LIST goes through, or to the lists and records of messages that the other commands read. That the rest of each reply doesn't depend on it is only tested, and that includes a message's bytes.
   - That a change edits nothing of another user's is checked on every change. It's proved that a connection can't skip that check, and that a change which passes leaves others' folders and messages as they were.
   - Nothing covers timing, or the server's running out of disk or memory, which all users share.
7. **Searching.** A message that the client has been told of is found exactly if it's still in the folder and meets the conditions, however they nest. That covers flags, sizes, dates and both kinds of set. For text, it's proved only that the search looks in that message's own header or body. Which fields and parts it reads, and how they're decoded and matched, are only tested, and NOTES.md lists text that it misses. That it finds each name and address that ENVELOPE shows (rule 13) is only tested. Working out a message's size and dates, and gathering the matches into a reply, are only tested too.

**Moving and renaming** (rule 9). Each message that's given to a move and is still there leaves its folder and arrives in the target once, with its bytes, flags and INTERNALDATE, and no other is touched. Renaming a folder other than INBOX touches no message. It changes only folders' names, UIDVALIDITY and the time of their renaming, and may add new folders. The order in which mail arrives, which names the folders get, that renaming INBOX moves all its mail, the quotas, and that a refused command changes nothing (rule 10) are only tested.

**Emptying Trash** (rule 11). No command but a SELECT of `Trash` does it. A message has *expired* if the server has a TIME, the message's folder is named exactly `Trash`, and TIME has passed both since it came into that folder and since the folder was last renamed. The server finds all the mail that has expired, and touches no message that hasn't as it's purged. However mail comes into Trash, it's timed from that change, and no later change makes it older unless the clock has been set back. A time is the machine's clock as a change begins, so setting the clock forward ages the mail. That SELECT purges all that was found, that Trash opens if the purge fails, reading the option, and the time of mail that was stored without one are only tested.

Also, adding or removing flags leaves a message's other flags alone, and a byte range is cut at just the offsets that it names.

That only `set-password` begins a store (rule 8), and that damaged mail never stops a running server (rule 12), are only tested.

The proofs take these on trust:
- The libraries check passwords, save each change whole or not at all, and keep two of a user's folders from sharing a name.
- The stored data is changed only by the server.
- No number that's still to be given out is in use, and no folder's UIDVALIDITY is above the one that its user's next folder would get. That's proved of a new store and of each change, but isn't checked of the data at startup.

## What's tested
`stet test` runs the tests in src/, many of which are *scenes* that run the whole server on a simulated network, disk and clock. `stet test --scripts` also runs the scripts in test/.

- Three clients share a folder, and their pictures are compared with a plain model, through UID commands, MOVE and CLOSE too. In another test they act at once, and send commands without waiting.
- Random MOVEs, RENAMEs and DELETEs are compared with a plain model across power failures, beside a client's memory of every name and number. Four clients move and rename at once, and each message has to be left exactly once.
- Random appends, copies, moves and renames around Trash are compared with that model too, as hours pass and the server restarts with another TIME or none. Emptying Trash is raced against another SELECT, a MOVE out of it and a RENAME of it.
- DELETE is raced against mail that's on its way in or out, and is tried under other clients that have the folder open.
- Searches are compared with a plain model, in folders with gaps and unannounced purges.
- In mail of random shapes, sound and damaged, each part that's described is fetched, and each word and file name is searched for. No match may run on from one into the next field, part or name.
- Phrases with random spaces, tabs and line breaks are sought in fields, parts and file names, and compared with a plain model.
- In random fields of addresses, each name and address that ENVELOPE shows is searched for, and repeated fields have to add up. Dates and ids have to come back as they were written, among random comments and charsets.
- Bits are flipped in random stored messages (rule 12). Every response has to be what it would be without the damage, unless it needs those bytes. The rest have to be freed once they're purged or deleted, and the damaged ones too once they can be read. A script does the same to the built server's files.
- Two users send random commands, and each has to be told just what they would be if the other sent none. Each command on mail is tried by a stranger, and each that names a folder is tried on another user's.
- `serve` and `restored` are tried on folders that have no store, or only part of one, and have to leave them as they were (rule 8). So does `set-password`, whatever it refuses.
- The limit on guessing passwords is tried with guesses in turn and at once.
- APPEND, COPY, EXPUNGE, MOVE, RENAME, DELETE, emptying Trash and the freeing of a deleted folder's bytes are tried against crashes and a failing disk.
- The scripts in test/ run the built server with Python's IMAP client, which needs python3, tar and openssl. Two start it on data that older builds stored. No desktop or phone client has been tried.

## The code
Each name is a `.stet` file in src/.

- **main**, **talk**, **requests** and **session** start the server and run each connection, and **keep_time** reads the time for `--keep-trash`.
- **command**, **syntax**, **conditions**, **number_sets**, **flags**, **dates** and **folder_names** parse commands, and **refusal** has the ways to refuse one.
- **folders** carries out the commands that need only a user, and **selected** those that need an open folder. **marking** changes flags, and **emptying** empties Trash as it's selected.
- **fetch** loads and sends what FETCH asks for, with **sections** and **outlines**. **structure** writes ENVELOPE and BODYSTRUCTURE, with **comments**.
- **search** tests conditions, and is proved. **searchable** turns mail into the text that it looks in, and is only tested. **addresses** reads a header's people for both ENVELOPE and SEARCH.
- **selection** keeps a client's picture of its folder, and **notices** brings that up to date.
- **state** and **messages** have the stored data and its rules. **contents** keeps a message's bytes, **filing** moves, renames and deletes, **trash** times and purges the mail in Trash, **validity** gives out UIDVALIDITY, and **owners** keeps users apart.
- **sweeper** frees the bytes of purged and deleted mail, in the background, and passes over those that it can't read.
- **history**, **privacy** and **matching** are only for proofs. They say what holds across many changes, what replies can't depend on, and what a search means.

A `.tests` file tests the module of the same name, or else is named for its subject, as **moving**, **renaming**, **deleting** and **damage** are. Four hold only helpers: **office** sets up scenes, **client** talks to the server in them, and **samples** and **envelopes** build and read mail.
