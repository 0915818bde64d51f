# Reviews

## 2027-01-07, of ddea173
I found three bugs, all in how a header's text is read. None loses mail. Lines in mail end in CRLF.

### Bugs, worst first
**1. A search by sender or recipient misses a name that has an escaped character.** Append this:

    From: "Ann Lee \(Sales\)" <ann@example.com>
    To: "Robert \"Bob\" Ray" <bob@example.com>

    Hi

- **Input:** `SEARCH TO "Robert \"Bob\" Ray"`, which seeks `Robert "Bob" Ray`, and `SEARCH FROM "Ann Lee (Sales)"`.
- **Right answer:** both find it. RFC 3501 matches FROM and TO against the envelope, NOTES.md says that a search looks at decoded text, and the server's own ENVELOPE gives just those two names. A quote in a name has to be escaped, and Python's `formataddr` writes that To line.
- **What it did:** both found nothing, with OK. `TEXT "Lee (Sales)"` missed it too, and `NOT FROM "Ann Lee (Sales)"` found it. The same sender is found when the name is an encoded word, or has no backslashes, so a search gives just some of one person's mail.

**2. A file's name keeps the backslash of an escape,** unless what's escaped is a quote. Append an `application/pdf` with `Content-Disposition: attachment; filename="a \(1\).pdf"`.

- **Input:** `SEARCH BODY "a (1).pdf"`, and `FETCH 1 BODYSTRUCTURE`.
- **Right answer:** it's found, and its name is `a (1).pdf`. That's what the quoted string means (RFC 2045 and RFC 822), Python reads it so, and NOTES.md says that names are searched decoded.
- **What it did:** the search found nothing, and BODYSTRUCTURE named the file `a \(1\).pdf`. `filename="Bob\'s.pdf"` goes the same way.

**3. ENVELOPE gives a date that can't be read, if its comment isn't ASCII.** Append mail with `Date: Tue, 5 Mar 2019 10:00:00 +0100 (Mitteleuropäische Zeit)`, in UTF-8 or Latin-1.

- **Input:** `FETCH 1 ENVELOPE`.
- **Right answer:** a date that begins `Tue, 5 Mar 2019 10:00:00 +0100`. RFC 2047 allows an encoded word inside the comment, but not in place of the date. The server can read this date, since `SENTON 5-Mar-2019` finds it.
- **What it did:** it gave the whole date as `=?utf-8?B?VHVlLCA1IE1hciAy…?= =?utf-8?B?…?=`. Python's `parsedate_tz` reads the original, and gives None for that.

### For the owner to decide
I saw each of these. They look deliberate, or the rules leave them open, but they could hurt a user.

- **Should `n:*` reach back to older mail?** A has a folder open with numbers 1 to 4, and learns of a new number 5 on another connection. Its `UID STORE 5:* +FLAGS (\Deleted)` marks 4 and not 5, since `*` is the last message that A has been told of.
- **Should a wrong clock be able to empty Trash?** With `--keep-trash 30d`, I moved mail to Trash and set a simulated clock 31 days forward. The next SELECT purged it for good, with no warning.
- **Should `restored` start the time in Trash again?** If you put back a copy to rescue mail, run `restored` and serve with the usual option, the first SELECT of Trash purges that mail again. Only README.md warns of it.
- **Should a long MOVE use up time in Trash?** With `--keep-trash 4s`, a MOVE of 500,000 messages took 7 s, and a SELECT straight after its OK purged them all. It only matters with a TIME of seconds.
- **Should EXAMINE empty Trash?** It doesn't, as NOTES.md's open question says, so a client that only reads frees no quota.
- **Should a search see HTML as a reader does?** `BODY café` misses `caf&eacute;`, `BODY AT&T` misses `AT&amp;T`, and `BODY hello` misses `hel<b>lo</b>`. NOTES.md says only "decoded text".
- **Should a search see more of a message?** It misses:
  - a phrase that wraps in quoted `format=flowed` text, as `> the annual general ` and `> meeting`
  - text before a multipart's first boundary or after its last, such as a list's footer
  - a part's Content-Description, a read receipt's `message/disposition-notification`, and a bounce's `message/global-headers`
  - text in UTF-32 or HZ-GB-2312, and parts after the 10,000th
- **Should more dates be readable?** With `10:00:00.123`, `2019-03-05T10:00:00Z`, or the obsolete `10 : 00 : 00` that RFC 5322 allows, SENTON misses the day that's written.

### What else I tried, and found no bug in
- **Mail:** 21 other charset labels, mbox lines, stray header lines, odd addresses and dates, and a header at 1 MiB and a byte to either side. 30,000 random damaged messages were each described and searched, and every part that was described fetched at its stated size.
- **Commands:** the edges of sets, byte ranges, folder names, passwords and `--keep-trash`'s TIME.
- **Crashes:** five clients moved, renamed and selected at once through 15 kills. After each restart that I checked, each of 300 messages was there exactly once.
- **The data:** reached through a link, opened by a second server, replaced while in use, cut short and damaged after a clean stop, and with writes refused during a SELECT of Trash.
- **Size:** 500,000 messages were searched, fetched, moved, deleted and emptied from Trash, by two clients at once too. Nothing took minutes. But emptying 500,000 *different* messages took 15 s in one run, where README.md says about 5 s. Copies of 100 took 6 s. In a folder that large, each STORE takes 66 ms.

I didn't try TLS, or the limits that the owner has already accepted: 1 GB of memory, a stranger's guesses, a log that's cut short after a crash, and a burst of renames before `restored`.
