"""Starts the built server for the scripts, which run in an empty folder."""
import contextlib
import imaplib
import os
import subprocess

PROGRAM = os.environ["PROGRAM"]
PASSWORD = "correct horse battery"


def add_user(user):
    subprocess.run([PROGRAM, "set-password", user], input=PASSWORD + "\n", text=True, check=True)


@contextlib.contextmanager
def serving(*options, log=None):
    """Yields the server's process, whose `port` is where it listens."""
    command = [PROGRAM, "serve", "--listen", "127.0.0.1:0", *options]
    server = subprocess.Popen(command, stdout=subprocess.PIPE, stderr=log, text=True)
    try:
        server.port = int(server.stdout.readline().rsplit(":", 1)[1])
        yield server
        server.terminate()
        assert server.wait(60) == 0
    finally:
        server.kill()


def signed_in(server, kind=imaplib.IMAP4, user="ann", **options):
    client = kind("127.0.0.1", server.port, timeout=300, **options)
    client.login(user, PASSWORD)
    return client


def ok(response):
    status, lines = response
    assert status == "OK", response
    return lines
