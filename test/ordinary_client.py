#!/usr/bin/env python3
"""Reads mail from the built server with Python's own IMAP client, in the clear and over TLS."""
import email.message
import email.policy
import imaplib
import shutil
import ssl
import subprocess
import sys

sys.dont_write_bytecode = True
from office import PROGRAM, add_user, ok, serving, signed_in


def letter(sender, subject):
    message = email.message.EmailMessage(email.policy.SMTP)
    message["From"], message["Subject"] = sender, subject
    message.set_content("Grüße")
    message.add_attachment(bytes(range(256)), "application", "pdf", filename="bill.pdf")
    return message.as_bytes()


def validity(*options):
    with serving(*options) as server, signed_in(server) as client:
        return ok(client.status("INBOX", "(UIDVALIDITY)"))


add_user("ann")
letters = [letter(f"{name}@example.com", f"Café {name}") for name in ["bob", "cy", "di", "bob"]]
with serving() as server, signed_in(server) as client, signed_in(server) as watcher:
    for day, mail in enumerate(letters, 1):
        ok(client.append("INBOX", None, f'"0{day}-Feb-2026 09:00:00 +0000"', mail))

    assert ok(client.select()) == ok(watcher.select(readonly=True)) == [b"4"]
    assert ok(client.search(None, "OR (FROM bob SINCE 2-Feb-2026) FROM cy UNSEEN")) == [b"2 4"]
    client.literal = "CAFÉ DI".encode()
    assert ok(client.search("UTF-8", "SUBJECT")) == [b"3"]

    assert ok(watcher.fetch("1", "RFC822"))[0][1] == letters[0]
    assert ok(client.fetch("2", "BODY[]<10.20>"))[0][1] == letters[1][10:30]
    assert ok(client.search(None, "SEEN")) == [b"2"]

    ok(client.store("1,3", "+FLAGS", r"\Deleted"))
    assert ok(client.expunge()) == [b"1", b"2"]
    ok(watcher.noop())
    assert watcher.response("EXPUNGE")[1] == [b"1", b"2"]

# A restart keeps the permanent numbers valid, but a restored copy may have lost some of them.
original = validity()
shutil.copytree("data", "backup")
subprocess.run([PROGRAM, "restored", "--data", "backup"], check=True)
assert validity() == original != validity("--data", "backup")

subprocess.run(
    "openssl req -x509 -newkey ec -pkeyopt ec_paramgen_curve:P-256 -nodes -subj /CN=mail"
    " -addext subjectAltName=IP:127.0.0.1 -keyout key.pem -out chain.pem".split(),
    check=True,
    capture_output=True,
)
trust = ssl.create_default_context(cafile="chain.pem")
trust.verify_flags &= ~ssl.VERIFY_X509_STRICT
with serving("--certificate", "chain.pem", "--key", "key.pem") as server:
    with signed_in(server, imaplib.IMAP4_SSL, ssl_context=trust) as client:
        assert ok(client.select()) == [b"2"]
        assert ok(client.uid("FETCH", "4", "BODY.PEEK[]"))[0][1] == letters[3]
