#!/usr/bin/env python3
"""Checks that a tablet which never stops sending PING loses its group after five minutes.

It sends far enough ahead that the server seldom has to wait for a request. A simulation can't show
that, since work takes no time there. The gate doesn't run this. After `stet build`, run:

    PROGRAM=tmp/main PORT=9000 slow/busy_tablet.py
"""
import contextlib
import sys
import tempfile
import threading
import time
from pathlib import Path

sys.path.append(str(Path(__file__).resolve().parents[1] / "test"))
from harness import Client, Server


def send_pings(tablet):
    with contextlib.suppress(OSError):
        while True:
            tablet.socket.sendall(b"PING\n" * 10_000)


def discard_replies(tablet):
    with contextlib.suppress(OSError):
        while tablet.socket.recv(1 << 20):
            pass


def check_hold():
    officer, tracker = Client("officer"), Client("tracker")
    busy, waiting = Client("sighter", timeout=330), Client("sighter", timeout=330)
    assert officer.ask("LINE 0 0 90000 0") == "OK"
    assert tracker.ask("BLIP 1 1000 7 -10 2000 7 10") == "OK 1500"
    assert tracker.ask("REPORTED 9000") == "OK"

    assert busy.ask("NEXT") == "OK 1"
    handed_out = time.monotonic()
    for work in [send_pings, discard_replies]:
        threading.Thread(target=work, args=(busy,), daemon=True).start()

    assert waiting.ask("NEXT") == "OK 1"
    held = time.monotonic() - handed_out
    assert 299 < held < 305, f"the busy tablet kept its group for {held:.0f} s"


with tempfile.TemporaryDirectory() as folder, Server(folder=folder):
    check_hold()
