#!/usr/bin/env python3
"""Flips one bit in a table file, and has the built server get rid of the message that it spoils."""
import base64
import pathlib
import random
import shutil
import sys
import time

sys.dont_write_bytecode = True
from office import add_user, ok, serving, signed_in

RANDOM = random.Random(1)
LETTERS = [
    b"\r\n" + base64.encodebytes(RANDOM.randbytes(768 << 10)).replace(b"\n", b"\r\n")
    for _ in range(40)
]


def damage_afresh():
    """Returns the damaged file."""
    shutil.rmtree("data")
    shutil.copytree("sound", "data")
    table = max(pathlib.Path("data").rglob("*.table"), key=lambda path: path.stat().st_size)
    contents = bytearray(table.read_bytes())
    contents[len(contents) // 2] ^= 1
    table.write_bytes(contents)
    return table


def unreadable(client, uids):
    """Those that get NO. The others have to read back whole."""
    refused = []
    for uid in uids:
        status, lines = client.uid("FETCH", str(uid), "BODY.PEEK[]")
        if status == "NO":
            refused.append(uid)
        else:
            assert lines[0][1] == LETTERS[uid - 1]
    return refused


def damaged_number(client):
    ok(client.select("Trash"))
    [uid] = unreadable(client, range(1, 41))
    return uid


def check_office(server):
    time.sleep(15)
    assert server.poll() is None
    with signed_in(server, user="bob") as bob, signed_in(server) as ann:
        ok(bob.select())
        assert ok(bob.fetch("1", "BODY[]"))[0][1] == b"for Bob"
        assert [line.split()[-1] for line in ok(ann.list())] == [b'"INBOX"']
        ok(ann.append("INBOX", None, None, b"for Ann"))
        ok(ann.select())
        assert ok(ann.fetch("*", "BODY[]"))[0][1] == b"for Ann"


def delete_folder():
    with serving() as server:
        with signed_in(server) as client:
            damaged_number(client)
            ok(client.delete("Trash"))
        check_office(server)

    start = time.monotonic()
    with open("log", "w") as log, serving(log=log) as server:
        check_office(server)
    complaints = pathlib.Path("log").read_text().count("stored mail can't be read")
    assert 1 <= complaints <= 1 + (time.monotonic() - start) // 10, complaints


def empty_trash():
    with serving("--keep-trash", "1s") as server, signed_in(server) as client:
        assert ok(client.select("Trash")) == [b"0"]
        assert client.response("UIDNEXT")[1] == [b"41"]
        ok(client.noop())


def purge():
    with serving() as server, signed_in(server) as client:
        damaged = damaged_number(client)
        assert client.search(None, "BODY nowhere-at-all")[0] == "NO"
        ok(client.store(str(damaged), "+FLAGS", r"\Deleted"))
        assert ok(client.expunge()) == [b"%d" % damaged]
        assert ok(client.search(None, "BODY nowhere-at-all")) == [b""]
        assert unreadable(client, set(range(1, 41)) - {damaged}) == []
        ok(client.store("1:*", "+FLAGS", r"\Deleted"))
        ok(client.close())
        assert b"(MESSAGES 0)" in ok(client.status("Trash", "(MESSAGES)"))[0]


def put_back(table):
    """README.md says to do this."""
    with serving() as server, signed_in(server) as client:
        damaged_number(client)
        ok(client.append("Trash", None, None, b"newer than the copy"))

    shutil.copy(pathlib.Path("sound", *table.parts[1:]), table)
    with serving() as server, signed_in(server) as client:
        assert ok(client.select("Trash")) == [b"41"]
        assert unreadable(client, range(1, 41)) == []


for user in ["ann", "bob"]:
    add_user(user)
with serving() as server, signed_in(server) as ann, signed_in(server, user="bob") as bob:
    ok(ann.create("Trash"))
    for letter in LETTERS:
        ok(ann.append("Trash", None, None, letter))
    ok(bob.append("INBOX", None, None, b"for Bob"))
shutil.copytree("data", "sound")

for case in [delete_folder, empty_trash, purge]:
    damage_afresh()
    case()
put_back(damage_afresh())
