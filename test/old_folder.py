#!/usr/bin/env python3
"""Opens a data folder that was written by the last server from before there were classes.

The folder is in before_classes.tar.gz.
"""
import tarfile
from pathlib import Path

from harness import Client, Server

# What the old server replied. Its start was at 1000.
OLD_LISTINGS = [
    ("BLIPS", "OK 3\n1 60250 20000 3000 confirmed GBR1\n2 60750 60000 1000 confirmed IRL2\n"
     "3 60500 5 1 skipped"),
    ("FINISHES", "OK 2 pending=1\n1 GBR1 60250\n2 IRL2 60750"),
    ("RESULTS", "OK 2 pending=1\n1 IRL2 59631\n2 GBR1 60731"),
]


def run_and_kill(flags, exchanges):
    """Starts the server, and checks each reply."""
    with Server(*flags):
        officer = Client("officer", timeout=60)
        for request, expected in exchanges:
            officer.send(request)
            for line in expected.splitlines():
                heard = officer.receive()
                assert heard == line, f"{request} got {heard!r}, and not {line!r}"


with tarfile.open(Path(__file__).with_name("before_classes.tar.gz")) as archive:
    archive.extractall()

# It has blips but no margin yet, so its first start may give any.
run_and_kill(["--tie-margin-ms", "3000"], OLD_LISTINGS + [
    ("CLASSES", "OK 1\nMAIN 1000 3 1"),
    ("BOATS", "OK 3\nGBR1 MAIN 1.025000 finished\nIRL2 MAIN 0.998000 finished\n"
     "USA3 MAIN 1.000000 out"),
    ("CLASS SLOW", "OK"),
    ("START 5000 SLOW", "OK"),
    ("MOVE USA3 SLOW", "OK"),
    ("CODE USA3 DNF", "OK"),
])
run_and_kill([], OLD_LISTINGS + [
    ("CLASSES", "OK 2\nMAIN 1000 2 0\nSLOW 5000 1 0"),
    ("RESULTS SLOW", "OK 1 pending=1\n- USA3 DNF"),
])
run_and_kill(["--tie-margin-ms", "3000"], OLD_LISTINGS)  # It was kept, so this is no wider.
