#!/usr/bin/env python3
"""Empties Trash in a store that was written before the times of mail were kept.

In earlier_trash.tar.gz, Ann's INBOX has the message d, and Trash has e, which is dated 2020.
"""
import pathlib
import subprocess
import sys
import time

sys.dont_write_bytecode = True
from office import ok, serving, signed_in

STORED_VALIDITY = 1799291595
KEEP_4S = ("--keep-trash", "4s")


def unpack():
    subprocess.run(["rm", "-rf", "data"], check=True)
    subprocess.run(["tar", "-xzf", pathlib.Path(__file__).with_suffix(".tar.gz")], check=True)


def sleep_until(moment):
    time.sleep(max(moment - time.time(), 0))


# The time starts at the first serve, with or without the option, and a restart doesn't reset it.
for first_options in [KEEP_4S, ()]:
    unpack()
    with serving(*first_options) as server:
        listening_at = time.time()
        with signed_in(server) as client:
            assert ok(client.select("Trash")) == [b"1"]
            assert client.response("UIDVALIDITY")[1] == [b"%d" % STORED_VALIDITY]
        sleep_until(listening_at + 3)

    with serving(*KEEP_4S) as server, signed_in(server) as client:
        sleep_until(listening_at + 5)
        assert ok(client.select("Trash")) == [b"0"]
        assert client.response("UIDVALIDITY")[1] == [b"%d" % STORED_VALIDITY]

        # Older mail that's thrown away later gets all of its own time.
        assert ok(client.select("INBOX")) == [b"1"]
        ok(client.uid("MOVE", "1", "Trash"))
        assert ok(client.select("Trash")) == [b"1"]
