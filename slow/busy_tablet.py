#!/usr/bin/env python3
"""Checks that a tablet which never stops sending PING loses its group after five minutes.

It sends far enough ahead that the server seldom has to wait for a request. A simulation can't show
that, since work takes no time there. The gate doesn't run this. After `stet build`, run:

    PROGRAM=tmp/main PORT=9000 slow/busy_tablet.py
"""
import contextlib
import os
import socket
import subprocess
import tempfile
import threading
import time

TOKENS = {role: os.urandom(16).hex() for role in ["officer", "tracker", "sighter"]}
ADDRESS = ("127.0.0.1", int(os.environ["PORT"]))


class Client:
    def __init__(self, role):
        self.socket = socket.create_connection(ADDRESS, timeout=330)
        self.replies = self.socket.makefile()
        assert self.ask(f"HELLO {role} {TOKENS[role]}") == f"OK {role}"

    def ask(self, request):
        self.socket.sendall(f"{request}\n".encode())
        return self.replies.readline().strip()

    def send_pings(self):
        with contextlib.suppress(OSError):
            while True:
                self.socket.sendall(b"PING\n" * 10_000)

    def discard_replies(self):
        with contextlib.suppress(OSError):
            while self.socket.recv(1 << 20):
                pass


def check_hold():
    officer, tracker = Client("officer"), Client("tracker")
    busy, waiting = Client("sighter"), Client("sighter")
    assert officer.ask("LINE 0 0 90000 0") == "OK"
    assert tracker.ask("BLIP 1 1000 7 -10 2000 7 10") == "OK 1500"
    assert tracker.ask("REPORTED 9000") == "OK"

    assert busy.ask("NEXT") == "OK 1"
    handed_out = time.monotonic()
    for work in [busy.send_pings, busy.discard_replies]:
        threading.Thread(target=work, daemon=True).start()

    assert waiting.ask("NEXT") == "OK 1"
    held = time.monotonic() - handed_out
    assert 299 < held < 305, f"the busy tablet kept its group for {held:.0f} s"


def main():
    env = os.environ | {f"{role.upper()}_TOKENS": f"{role}:{TOKENS[role]}" for role in TOKENS}
    command = [os.path.abspath(os.environ["PROGRAM"]), "--listen", "%s:%d" % ADDRESS]
    with tempfile.TemporaryDirectory() as folder:
        with subprocess.Popen(command, cwd=folder, env=env, stdout=subprocess.PIPE) as server:
            try:
                assert server.stdout.readline().startswith(b"listening"), "the server didn't start"
                check_hold()
            finally:
                server.kill()


main()
