#!/usr/bin/env python3
"""Files mail in a store that was written before folders had a UIDVALIDITY of their own.

In earlier_data.tar.gz, Ann's INBOX has the messages a to d, Work has e, and Home has f.
"""
import pathlib
import subprocess
import sys

sys.dont_write_bytecode = True
from office import PROGRAM, ok, serving, signed_in

STORED_VALIDITY = 1799245116


def look(client, folder):
    """Returns the folder's UIDVALIDITY, and each message's number and bytes."""
    ok(client.select(folder, readonly=True))
    validity = int(client.response("UIDVALIDITY")[1][0])
    fetched = ok(client.uid("FETCH", "1:*", "BODY[]"))[::2]
    return validity, {int(head.split()[2]): mail for head, mail in fetched}


subprocess.run(["tar", "-xzf", pathlib.Path(__file__).with_suffix(".tar.gz")], check=True)
inbox = {1: b"a", 2: b"b", 3: b"c", 4: b"d"}
with serving() as server, signed_in(server) as client:
    for folder, mail in {"INBOX": inbox, "Work": {1: b"e"}, "Home": {1: b"f"}}.items():
        assert look(client, folder) == (STORED_VALIDITY, mail)

    for names in ["Work Tmp", "Home Work", "Tmp Home"]:
        ok(client.rename(*names.split()))
    swapped = {folder: look(client, folder) for folder in ["INBOX", "Work", "Home"]}
    assert swapped["INBOX"] == (STORED_VALIDITY, inbox)
    for folder, mail in {"Work": {1: b"f"}, "Home": {1: b"e"}}.items():
        assert swapped[folder][0] > STORED_VALIDITY and swapped[folder][1] == mail

subprocess.run([PROGRAM, "restored"], check=True)
with serving() as server, signed_in(server) as client:
    for folder, (validity, mail) in swapped.items():
        now = look(client, folder)
        assert now[0] > validity and now[1] == mail

    ok(client.delete("Work"))
    ok(client.create("New"))
    ok(client.select())
    ok(client.uid("MOVE", "2", "New"))
    assert look(client, "New")[1] == {1: b"b"} and look(client, "Home")[1] == {1: b"e"}
