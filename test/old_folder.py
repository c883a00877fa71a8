#!/usr/bin/env python3
"""Opens a data folder that was written by the last server from before there were classes.

The folder is in before_classes.tar.gz. The test runner sets PROGRAM and PORT.
"""
import os
import socket
import subprocess
import tarfile
from pathlib import Path

TOKENS = {role: os.urandom(16).hex() for role in ["officer", "tracker", "sighter"]}
ADDRESS = ("127.0.0.1", int(os.environ["PORT"]))

# What the old server replied. Its start was at 1000.
OLD_LISTINGS = [
    ("BLIPS", "OK 3 / 1 60250 20000 3000 confirmed GBR1 / 2 60750 60000 1000 confirmed IRL2"
     " / 3 60500 5 1 skipped"),
    ("FINISHES", "OK 2 pending=1 / 1 GBR1 60250 / 2 IRL2 60750"),
    ("RESULTS", "OK 2 pending=1 / 1 IRL2 59631 / 2 GBR1 60731"),
]


def run_and_kill(flags, exchanges):
    """Starts the server, and checks each reply. A slash separates the lines of one."""
    env = os.environ | {f"{role.upper()}_TOKENS": f"{role}:{TOKENS[role]}" for role in TOKENS}
    command = [os.environ["PROGRAM"], "--listen", "%s:%d" % ADDRESS, *flags]
    server = subprocess.Popen(command, env=env, stdout=subprocess.PIPE)
    try:
        assert server.stdout.readline().startswith(b"listening"), "the server didn't start"
        officer = socket.create_connection(ADDRESS, timeout=60)
        replies = officer.makefile()
        for request, expected in [(f"HELLO officer {TOKENS['officer']}", "OK officer")] + exchanges:
            officer.sendall(f"{request}\n".encode())
            for line in expected.split(" / "):
                heard = replies.readline().strip()
                assert heard == line, f"{request} got {heard!r}, and not {line!r}"
    finally:
        server.kill()
        server.wait()


with tarfile.open(Path(__file__).with_name("before_classes.tar.gz")) as archive:
    archive.extractall()

# It has blips but no margin yet, so its first start may give any.
run_and_kill(["--tie-margin-ms", "3000"], OLD_LISTINGS + [
    ("CLASSES", "OK 1 / MAIN 1000 3 1"),
    ("BOATS", "OK 3 / GBR1 MAIN 1.025000 finished / IRL2 MAIN 0.998000 finished"
     " / USA3 MAIN 1.000000 out"),
    ("CLASS SLOW", "OK"),
    ("START 5000 SLOW", "OK"),
    ("MOVE USA3 SLOW", "OK"),
    ("CODE USA3 DNF", "OK"),
])
run_and_kill([], OLD_LISTINGS + [
    ("CLASSES", "OK 2 / MAIN 1000 2 0 / SLOW 5000 1 0"),
    ("RESULTS SLOW", "OK 1 pending=1 / - USA3 DNF"),
])
run_and_kill(["--tie-margin-ms", "3000"], OLD_LISTINGS)  # It was kept, so this is no wider.
