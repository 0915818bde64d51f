# Reviews

## 2027-01-07, of ddea173
I found three bugs, all in how a header's text is read. None loses mail. Lines in mail end in CRLF.

### Bugs, worst first
**1. A search by sender or recipient misses a name that has an escaped character.** Append this:

    From: "Ann Lee \(Sales\)" <ann@example.com>
    To: "Robert \"Bob\" Ray" <bob@example.com>

    Hi

- **Input:** `SEARCH TO "Robert \"Bob\" Ray"`, which seeks `Robert "Bob" Ray`, and `SEARCH FROM "Ann Lee (Sales)"`.
- **Right answer:** both find it. RFC 3501 matches FROM and TO against the envelope, NOTES.md says that a search looks at decoded text, and the server's own ENVELOPE gives just those two names. A quote in a name has to be escaped, and Python's `formataddr` writes that To line.
- **What it did:** both found nothing, with OK. `TEXT "Lee (Sales)"` missed it too, and `NOT FROM "Ann Lee (Sales)"` found it. The same sender is found when the name is an encoded word, or has no backslashes, so a search gives just some of one person's mail.

**2. A file's name keeps the backslash of an escape,** unless what's escaped is a quote. Append an `application/pdf` with `Content-Disposition: attachment; filename="a \(1\).pdf"`.

- **Input:** `SEARCH BODY "a (1).pdf"`, and `FETCH 1 BODYSTRUCTURE`.
- **Right answer:** it's found, and its name is `a (1).pdf`. That's what the quoted string means (RFC 2045 and RFC 822), Python reads it so, and NOTES.md says that names are searched decoded.
- **What it did:** the search found nothing, and BODYSTRUCTURE named the file `a \(1\).pdf`. `filename="Bob\'s.pdf"` goes the same way.

**3. ENVELOPE gives a date that can't be read, if its comment isn't ASCII.** Append mail with `Date: Tue, 5 Mar 2019 10:00:00 +0100 (Mitteleuropäische Zeit)`, in UTF-8 or Latin-1.

- **Input:** `FETCH 1 ENVELOPE`.
- **Right answer:** a date that begins `Tue, 5 Mar 2019 10:00:00 +0100`. RFC 2047 allows an encoded word inside the comment, but not in place of the date. The server can read this date, since `SENTON 5-Mar-2019` finds it.
- **What it did:** it gave the whole date as `=?utf-8?B?VHVlLCA1IE1hciAy…?= =?utf-8?B?…?=`. Python's `parsedate_tz` reads the original, and gives None for that.

### For the owner to decide
I saw each of these. They look deliberate, or the rules leave them open, but they could hurt a user.

- **Should `n:*` reach back to older mail?** A has a folder open with numbers 1 to 4, and learns of a new number 5 on another connection. Its `UID STORE 5:* +FLAGS (\Deleted)` marks 4 and not 5, since `*` is the last message that A has been told of.
- **Should a wrong clock be able to empty Trash?** With `--keep-trash 30d`, I moved mail to Trash and set a simulated clock 31 days forward. The next SELECT purged it for good, with no warning.
- **Should `restored` start the time in Trash again?** If you put back a copy to rescue mail, run `restored` and serve with the usual option, the first SELECT of Trash purges that mail again. Only README.md warns of it.
- **Should a long MOVE use up time in Trash?** With `--keep-trash 4s`, a MOVE of 500,000 messages took 7 s, and a SELECT straight after its OK purged them all. It only matters with a TIME of seconds.
- **Should EXAMINE empty Trash?** It doesn't, as NOTES.md's open question says, so a client that only reads frees no quota.
- **Should a search see HTML as a reader does?** `BODY café` misses `caf&eacute;`, `BODY AT&T` misses `AT&amp;T`, and `BODY hello` misses `hel<b>lo</b>`. NOTES.md says only "decoded text".
- **Should a search see more of a message?** It misses:
  - a phrase that wraps in quoted `format=flowed` text, as `> the annual general ` and `> meeting`
  - text before a multipart's first boundary or after its last, such as a list's footer
  - a part's Content-Description, a read receipt's `message/disposition-notification`, and a bounce's `message/global-headers`
  - text in UTF-32 or HZ-GB-2312, and parts after the 10,000th
- **Should more dates be readable?** With `10:00:00.123`, `2019-03-05T10:00:00Z`, or the obsolete `10 : 00 : 00` that RFC 5322 allows, SENTON misses the day that's written.

### What else I tried, and found no bug in
- **Mail:** 21 other charset labels, mbox lines, stray header lines, odd addresses and dates, and a header at 1 MiB and a byte to either side. 30,000 random damaged messages were each described and searched, and every part that was described fetched at its stated size.
- **Commands:** the edges of sets, byte ranges, folder names, passwords and `--keep-trash`'s TIME.
- **Crashes:** five clients moved, renamed and selected at once through 15 kills. After each restart that I checked, each of 300 messages was there exactly once.
- **The data:** reached through a link, opened by a second server, replaced while in use, cut short and damaged after a clean stop, and with writes refused during a SELECT of Trash.
- **Size:** 500,000 messages were searched, fetched, moved, deleted and emptied from Trash, by two clients at once too. Nothing took minutes. But emptying 500,000 *different* messages took 15 s in one run, where README.md says about 5 s. Copies of 100 took 6 s. In a folder that large, each STORE takes 66 ms.

I didn't try TLS, or the limits that the owner has already accepted: 1 GB of memory, a stranger's guesses, a log that's cut short after a crash, and a burst of renames before `restored`.

## 2027-01-07, second review, of 36d4b45
I looked where the first didn't, and found three more bugs. The first two need a fault in the disk, and the first takes the server down for everyone.

### Bugs, worst first
For 1 and 2, append 40 different messages of 1 MiB to Ann's `Trash`, and stop the server. Flip one bit in the middle of the largest `data/store/*.table`, and serve again. That spoils one message, whose FETCH gets NO. The other 39 read back whole.

**1. Deleting a folder that has one unreadable message crashes the server, and then it crashes at every start.**

- **Input:** Ann sends `DELETE Trash`.
- **Right answer:** the server goes on serving the mail that's sound, as it did until then. README.md says that the disk is freed in the background, and failing to free it shouldn't stop Bob from reading his INBOX.
- **What it did:** it answered OK, and 30 ms later exited with 101: `Panic … "the task gave up"`. Each later `serve` printed `listening` and exited the same way within 0.1 s, even after `restored`. The log neither says that a file is damaged nor names it. Putting back a sound copy of that file cured it.
- **With sound data too:** the server also exited with 101 if the disk's reads just failed during the DELETE (EIO, injected by strace).

**2. A purge that meets an unreadable message panics, so with `--keep-trash`, Trash can't be selected.**

- **Input:** `serve --keep-trash 1s`, and `SELECT Trash`.
- **Right answer:** OK, with the mail that's left. The ticket says "If the disk refuses the purge, Trash still opens", and so does NOTES.md.
- **What it did:** the session panicked and the connection was reset, with no reply or BYE. That happened at every try, and after a restart, though EXAMINE opens the folder. With sound data, an injected EIO reset it too, until reads worked again.
- **Without the option:** `STORE 1:* +FLAGS (\Deleted)` and then EXPUNGE or CLOSE reset the connection too, where NO would be right. With 100 messages of 2 MiB and one spoiled, 84 were still there after three tries.

**3. ENVELOPE drops the recipients in a second To or Cc field.** Append mail whose header has `To: b@x`, `To: c@x`, `Cc: d@x` and `Cc: e@x`, each on its own line.

- **Input:** `FETCH 1 ENVELOPE`.
- **Right answer:** all four. RFC 5322, section 4.5.3, says that a reader should combine repeated fields of recipients, and the server's own `SEARCH TO c@x` finds the message.
- **What it did:** it gave just b and d, so a client that replies to all from the envelope leaves out c and e.

**Two of the first review's bugs reach further than it says:**
- Its bug 1 needs no backslash. For `To: John "Q" Doe <j@x>`, ENVELOPE gives the name `John Q Doe`, and `SEARCH TO "John Q Doe"` misses it. `FROM cy@example.com` misses the obsolete `<cy (c) @ example . com>` too.
- Its bug 3 isn't only in Date. `In-Reply-To: <a@x> (Jörg's message of Tue)` comes back as one encoded word, which hides the id that clients thread by. So do a Message-ID and a Content-ID that aren't ASCII.

### For the owner to decide
I saw each of these.

- **Should a client be told that its open folder was renamed?** A has Trash open. B rescues the mail by `RENAME Trash Keep`, and creates a new Trash. A's NOOP says nothing, and when A empties what it takes for Trash, by `STORE 1:* +FLAGS (\Deleted)` and EXPUNGE, it purges Keep. NOTES.md says that such a client "carries on".
- **Should keywords be dropped with an OK?** `APPEND INBOX ($Forwarded $label1 \Seen)` keeps only `\Seen`, as NOTES.md says. So mail that's brought from another server loses its tags. An APPEND that has `\Recent`, or a time of `23:59:60`, gets BAD.
- **Should one unreadable message stop a folder's searches?** With the damage above, `SEARCH BODY` gets `NO [UNAVAILABLE] Try again later`, and doesn't say which message is at fault.
- **Should case be ignored in Turkish?** `SUBJECT istanbul` misses `İstanbul`, and `ışık` misses `IŞIK`.
- **Should a search make more of mislabeled mail?** It misses Latin-1 text that's labeled UTF-8, a body whose encoding is written `"base64"` in quotes, a plain footer after a base64 body, a `message/partial`, and a raw KOI8-R subject on a multipart.
- **Are these fast enough?** In 131,072 small messages, an OR of 100 senders took 5 s, and of 999 took 55 s, where the same words as TEXT took 6 s. `FETCH 1:* BODY[]` of that much unseen mail took 23 s, and it's about 28 times slower than with PEEK.

### What else I tried, and found no bug in
- **TLS:** wrong and missing keys, versions 1.1 (refused) to 1.3, curl, a password sent in the clear, 500 stalled handshakes, 150 clients at once, 50 MiB each way, a reader that stalls, an APPEND that's cut off, and killing the TLS helper.
- **Sessions:** up to 20,000 commands sent without waiting, a script that closes its sending side, and guesses that vary the name's case.
- **Stopping:** SIGTERM, SIGINT or a hangup during a MOVE, a RENAME or a STORE of 262,144 messages. No mail was lost or doubled.
- **5 GB of mail:** it was searched in under 100 MB of memory, and restarted after a kill. DELETE and EXPUNGE gave its disk back. A table file that's missing or cut short is named at startup. With only 128 open files allowed, APPEND got NO at about 3 GB, and the log said to raise the limit.
- **Mail:** about 50 more odd headers, structures and dates, and 17 messages built to be slow, none of which took over 7 s.

I didn't try a memory limit, a disk that's really full, `stet deploy backup`, or a desktop or phone client.
