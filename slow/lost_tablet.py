#!/usr/bin/env python3
"""Checks that a tablet which drops off the network loses its group after a minute.

The server's reply to such a tablet is never acknowledged, which the listener can tell only on a
real Linux socket. This takes a minute, so the gate doesn't run it. After `stet build`, run:

    PROGRAM=tmp/main PORT=9000 slow/lost_tablet.py
"""
import ctypes
import os
import socket
import struct
import subprocess
import tempfile
import time

TOKENS = {role: os.urandom(16).hex() for role in ["officer", "tracker", "sighter"]}
ADDRESS = ("127.0.0.1", int(os.environ["PORT"]))
SO_ATTACH_FILTER, BPF_RET = 26, 6


class Client:
    def __init__(self, role):
        self.socket = socket.create_connection(ADDRESS, timeout=240)
        self.replies = self.socket.makefile()
        assert self.ask(f"HELLO {role} {TOKENS[role]}") == f"OK {role}"

    def send(self, request):
        self.socket.sendall(f"{request}\n".encode())

    def receive(self):
        return self.replies.readline().strip()

    def ask(self, request):
        self.send(request)
        return self.receive()

    def drop_off_network(self):
        """Has the kernel discard each packet for this socket, without acknowledging it."""
        discard_all = ctypes.create_string_buffer(struct.pack("HBBI", BPF_RET, 0, 0, 0))
        program = struct.pack("HP", 1, ctypes.addressof(discard_all))
        self.socket.setsockopt(socket.SOL_SOCKET, SO_ATTACH_FILTER, program)


def check_hold():
    officer, tracker = Client("officer"), Client("tracker")
    lost, waiting = Client("sighter"), Client("sighter")
    for sighter in [lost, waiting]:
        assert sighter.ask("PING\nNEXT") == "OK"
    lost.drop_off_network()

    assert officer.ask("LINE 0 0 90000 0") == "OK"
    assert tracker.ask("BLIP 1 1000 7 -10 2000 7 10") == "OK 1500"
    assert tracker.ask("REPORTED 9000") == "OK"
    handed_out = time.monotonic()
    assert [waiting.receive(), waiting.receive()] == ["OK 1", "1 1500 7 10 pending"]
    held = time.monotonic() - handed_out
    assert 59 < held < 65, f"the lost tablet kept its group for {held:.0f} s"


def main():
    env = os.environ | {f"{role.upper()}_TOKENS": f"{role}:{TOKENS[role]}" for role in TOKENS}
    command = [os.path.abspath(os.environ["PROGRAM"]), "--listen", "%s:%d" % ADDRESS]
    with tempfile.TemporaryDirectory() as folder:
        with subprocess.Popen(command, cwd=folder, env=env, stdout=subprocess.PIPE) as server:
            try:
                assert server.stdout.readline().startswith(b"listening"), "the server didn't start"
                check_hold()
            finally:
                server.kill()


main()
