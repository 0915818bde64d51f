#!/usr/bin/env python3
"""Runs the largest message, folder and commands through the built server, and prints the times."""
import contextlib
import imaplib
import sys
import threading
import time

sys.dont_write_bytecode = True
from office import add_user, ok, serving, signed_in

MAX_MESSAGE_SIZE = 50 << 20
MAX_FOLDERS = 2_000
COUNT = int(sys.argv[1]) if len(sys.argv) > 1 else 50_000  # A full account has 500,000.
imaplib._MAXLINE = 1 << 30


@contextlib.contextmanager
def timed(what):
    start = time.monotonic()
    yield
    print(f"{time.monotonic() - start:7.2f} s  {what}", flush=True)


def largest_message(client):
    mail = b"Subject: large\r\n\r\n" + (b"x" * 76 + b"\r\n") * (MAX_MESSAGE_SIZE // 78)
    mail = mail[: MAX_MESSAGE_SIZE - 6].rstrip(b"\r").ljust(MAX_MESSAGE_SIZE - 6) + b"needle"
    with timed("append the largest message"):
        ok(client.append("INBOX", None, None, mail))
    assert client.append("INBOX", None, None, mail + b"x")[0] == "NO"
    assert client.append("INBOX", None, None, b"To: " + b"a@b," * (1 << 18))[0] == "NO"

    ok(client.select())
    with timed("fetch it"):
        assert ok(client.fetch("1", "BODY[]"))[0][1] == mail
    with timed("fetch it in ranges of 64 KB"):
        for start in range(0, len(mail), 1 << 16):
            piece = ok(client.fetch("1", f"BODY[]<{start}.65536>"))[0][1]
            assert piece == mail[start : start + 65536]
    with timed("describe it"):
        assert b'"text" "plain"' in ok(client.fetch("1", "BODYSTRUCTURE"))[0]
    with timed("search it"):
        assert ok(client.search(None, "BODY NEEDLE")) == [b"1"]
    with timed("purge it"):
        ok(client.store("1", "+FLAGS", r"\Deleted"))
        assert ok(client.expunge()) == [b"1"]


def only_message(client, folder, mail):
    ok(client.create(folder))
    ok(client.append(folder, None, None, mail))
    ok(client.select(folder))


def seconds_to_download(client, section, expected):
    start = time.monotonic()
    for at in range(0, len(expected), 1 << 16):
        piece = ok(client.fetch("1", f"BODY.PEEK[{section}]<{at}.65536>"))[0][1]
        assert piece == expected[at : at + 65536]
        assert time.monotonic() - start < 30, f"BODY[{section}] is taking over 30 s"
    return time.monotonic() - start


def largest_attachment(client):
    file = b"".join(b"%076d\r\n" % line for line in range(MAX_MESSAGE_SIZE // 80))
    mail = b"Content-Type: multipart/mixed; boundary=b\r\n\r\n--b\r\n\r\n" + file + b"\r\n--b--"
    only_message(client, "Attachment", mail)
    with timed("fetch the largest attachment in ranges of 64 KB"):
        seconds_to_download(client, "1", file)


def cost_of_ranges(client):
    """A range costs about the same in any section, however large the rest of the message is."""
    inner = b"Subject: inner\r\n\r\n" + (b"x" * 76 + b"\r\n") * (MAX_MESSAGE_SIZE // 80)
    mail = b"Content-Type: multipart/mixed; boundary=b\r\n\r\n--b\r\n\r\nSee this.\r\n--b\r\n"
    only_message(client, "Ranges", mail + b"Content-Type: message/rfc822\r\n\r\n" + inner + b"\r\n--b--")

    def seconds_for(sections):
        start = time.monotonic()
        for at in range(200):
            items = " ".join(f"BODY.PEEK[{section}]<{at}.10>" for section in sections)
            ok(client.fetch("1", f"({items})"))
        return time.monotonic() - start

    allowed = 5 + 5 * seconds_for([""])
    fields = "HEADER.FIELDS (Subject)"
    for sections in [
        ["HEADER"], ["TEXT"], [fields], ["1"], ["2"], ["2.1"], ["2.MIME"], ["2.HEADER"],
        ["2.TEXT"], [f"2.{fields}"], ["3"], ["1", "2.1"],
    ]:
        seconds = seconds_for(sections)
        assert seconds < allowed, f"200 ranges of {sections} took {seconds:.0f} s"


def description_size(client, folder, mail):
    only_message(client, folder, mail)
    return len(ok(client.fetch("1", "BODYSTRUCTURE"))[0])


def digest_of(letters):
    parts = b"".join(b"--b\r\n\r\n" + letter + b"\r\n" for letter in letters)
    return b"Content-Type: multipart/digest; boundary=b\r\n\r\n" + parts + b"--b--"


def crowd_of_senders(client):
    letter = b"From: " + b"a," * 100_000 + b"\r\n\r\n"
    with timed("describe attached messages that have millions of senders"):
        size = description_size(client, "Senders", digest_of([letter] * 40))
    assert size < MAX_MESSAGE_SIZE, f"its description has {size} bytes"


def largest_addresses(client):
    """Each recipient has a field of their own, or is a sender of an attached message."""
    fields = b"".join(b'To: a "%d"<b@c>\r\n' % number for number in range(50_000))
    only_message(client, "Recipients", fields + b"Date: " + b"(\xe4)" * 10_000 + b"\r\n\r\n")
    with timed("describe a header that's full of To fields"):
        assert ok(client.fetch("1", "ENVELOPE"))[0].count(b'"b" "c")') == 50_000
    with timed("search it by 999 recipients"):
        assert ok(client.search(None, "OR TO nobody " * 998 + 'TO "a 49999"')) == [b"1"]

    letters = [b"From: " + b"a," * 500_000 + b"\r\n\r\n"] * 49 + [b'To: a "b" <c@d>\r\n\r\n']
    only_message(client, "Crowd", digest_of(letters))
    with timed("search attached messages that have millions of senders"):
        assert ok(client.search(None, 'BODY "a b"')) == [b"1"]


def size_of_descriptions(client):
    """No description is larger than the largest message, whichever field it comes from."""
    text = b"\x80" * 200_000
    fields = [
        b"To: " + b"a:;" * 70_000,
        b"Subject: " + text,
        b"Content-Type: text/plain; name=" + text,
        b"Content-Disposition: inline; filename=" + text,
        b"Content-Description: " + text,
    ]
    for number, field in enumerate(fields):
        size = description_size(client, f"Field{number}", digest_of([field + b"\r\n\r\n"] * 70))
        assert size < MAX_MESSAGE_SIZE, f"{field[:20]} gave {size} bytes"

    nested = b"".join(
        b"Content-Type: multipart/mixed; boundary=%db; name=%s\r\n\r\n--%db\r\n" % (n, text, n)
        for n in range(70)
    )
    assert description_size(client, "Nested", nested) < MAX_MESSAGE_SIZE

    # But the longest digest of ordinary letters is described in full.
    people = b", ".join([b"Ann Lee <ann.lee@example.com>"] * 10)
    letter = b"From: Cy <cy@example.com>\r\nTo: %s\r\nSubject: %s\r\n\r\nHi" % (people, b"s" * 200)
    only_message(client, "Digest", digest_of([letter] * 4_900))
    assert ok(client.fetch("1", "BODYSTRUCTURE"))[0].count(b'("text" "plain"') == 4_900


def largest_searches(client):
    only_message(client, "Blanks", b"\r\n" + b"a \t\r\n" * (MAX_MESSAGE_SIZE // 5 - 2) + b"needle")
    with timed("search ten million runs of blanks"):
        assert ok(client.search(None, 'BODY "a a needle"')) == [b"1"]

    sections = b"".join(b";name*%d=n" % number for number in reversed(range(70_000)))
    files = [b"Content-Type: image/png" + sections + b";name*70000=eedle\r\n\r\n"] * 50
    only_message(client, "Names", digest_of(files))
    with timed("search file names that have millions of sections"):
        assert ok(client.search(None, "BODY nnneedle")) == [b"1"]


def file_largest_folder(client):
    """Takes INBOX's mail through other folders, and brings it back."""
    with timed("rename INBOX"):
        ok(client.rename("INBOX", "Filed"))
    with timed("rename the folder that took its mail"):
        ok(client.rename("Filed", "Refiled"))
    assert ok(client.select("Refiled")) == [b"%d" % COUNT]
    with timed("move it all back"):
        ok(client.uid("MOVE", "1:*", "INBOX"))
    assert len(client.response("EXPUNGE")[1]) == COUNT
    assert ok(client.select()) == [b"%d" % COUNT]


def largest_deletions(client):
    only_message(client, "Many", b"mail")
    count = 1
    while count < COUNT - 100:
        ok(client.copy(f"1:{min(count, COUNT - 100 - count)}", "Many"))
        count += min(count, COUNT - 100 - count)
    with timed(f"delete a folder of {count} messages"):
        ok(client.delete("Many"))

    ok(client.create("Large"))
    for _ in range(4):
        ok(client.append("Large", None, None, b"\r\n".ljust(MAX_MESSAGE_SIZE, b"x")))
    with timed("delete a folder of the largest messages"):
        ok(client.delete("Large"))


def largest_tree(client):
    room = MAX_FOLDERS - len(ok(client.list()))
    for number in range(room - 1):
        ok(client.create(f"Tree/{number:0507}"))
    with timed("rename a folder that has all the rest under it"):
        ok(client.rename("Tree", "Bush"))
    assert client.rename("Bush", "A/Bu")[0] == client.rename("INBOX", "Old")[0] == "NO"
    assert len(ok(client.list('""', "Bush*"))) == room
    with timed("delete them, one at a time"):
        for number in range(room - 1):
            ok(client.delete(f"Bush/{number:0507}"))


def largest_folder(client, watcher):
    ok(client.append("INBOX", None, None, b"From: cy@example.com\r\n\r\nHello\r\n"))
    with timed(f"copy it until there are {COUNT}"):
        count = 1
        while count < COUNT:
            ok(client.copy(f"1:{min(count, COUNT - count)}", "INBOX"))
            count += min(count, COUNT - count)
    with timed("open the folder"):
        assert ok(watcher.select(readonly=True)) == [b"%d" % COUNT]
    with timed("fetch every message's flags"):
        assert len(ok(client.uid("FETCH", "1:*", "FLAGS"))) == COUNT
    with timed("fetch every envelope"):
        assert len(ok(client.fetch("1:*", "ENVELOPE"))) == COUNT
    with timed("search by sender"):
        assert len(ok(client.search(None, "FROM cy"))[0].split()) == COUNT
    with timed("search by the longest set"):
        odd = ",".join(str(position) for position in range(1, 20_000, 2))
        assert len(ok(client.search(None, odd))[0].split()) == 10_000
    with timed("flag 20 messages, one at a time"):
        for position in range(1, 21):
            ok(client.store(str(position), "+FLAGS", r"\Flagged"))
    file_largest_folder(client)
    ok(watcher.select(readonly=True))
    with timed("mark them all deleted"):
        ok(client.store("2:*", "+FLAGS.SILENT", r"\Deleted"))
    with timed("purge them"):
        assert ok(client.expunge()) == [b"2"] * (COUNT - 1)
    ok(watcher.noop())
    assert watcher.response("EXPUNGE")[1] == [b"2"] * (COUNT - 1)


def many_clients(server):
    answers = []

    def deliver():
        with signed_in(server) as client:
            ok(client.select())
            for _ in range(10):
                answers.append(ok(client.append("INBOX", None, None, b"mail"))[0])

    with timed("100 clients append at once"):
        threads = [threading.Thread(target=deliver) for _ in range(100)]
        for thread in threads:
            thread.start()
        for thread in threads:
            thread.join()
    assert len(set(answers)) == 1000


def largest_trash(client, watcher):
    """The server keeps Trash for one second."""
    ok(client.create("Trash"))
    ok(client.append("Trash", None, None, b"mail"))
    count = 1
    while count < COUNT:
        ok(client.select("Trash", readonly=True))
        ok(client.copy(f"1:{min(count, COUNT - count)}", "Trash"))
        count += min(count, COUNT - count)
    assert ok(watcher.select("Trash", readonly=True)) == [b"%d" % COUNT]
    time.sleep(1.1)
    with timed(f"empty a Trash of {COUNT} messages"):
        assert ok(client.select("Trash")) == [b"0"]
    ok(watcher.noop())
    assert watcher.response("EXPUNGE")[1] == [b"1"] * COUNT

    for _ in range(4):
        ok(client.append("Trash", None, None, b"\r\n".ljust(MAX_MESSAGE_SIZE, b"x")))
    time.sleep(1.1)
    with timed("empty a Trash of the largest messages"):
        assert ok(client.select("Trash")) == [b"0"]


add_user("ann")
with serving("--keep-trash", "1s") as server:
    with signed_in(server) as client, signed_in(server) as watcher:
        largest_trash(client, watcher)

with serving() as server, signed_in(server) as client, signed_in(server) as watcher:
    largest_message(client)
    largest_folder(client, watcher)
    largest_deletions(client)
    largest_tree(client)
    cost_of_ranges(client)
    largest_attachment(client)
    size_of_descriptions(client)
    crowd_of_senders(client)
    largest_addresses(client)
    largest_searches(client)
    many_clients(server)
