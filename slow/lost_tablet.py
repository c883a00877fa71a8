#!/usr/bin/env python3
"""Checks that a tablet which drops off the network loses its group after a minute.

The server's reply to such a tablet is never acknowledged, which the listener can tell only on a
real Linux socket. This takes a minute, so the gate doesn't run it. After `stet build`, run:

    PROGRAM=tmp/main PORT=9000 slow/lost_tablet.py
"""
import ctypes
import socket
import struct
import sys
import tempfile
import time
from pathlib import Path

sys.path.append(str(Path(__file__).resolve().parents[1] / "test"))
from harness import Client, Server

SO_ATTACH_FILTER, BPF_RET = 26, 6


def drop_off_network(tablet):
    """Has the kernel discard each packet for its socket, without acknowledging it."""
    discard_all = ctypes.create_string_buffer(struct.pack("HBBI", BPF_RET, 0, 0, 0))
    program = struct.pack("HP", 1, ctypes.addressof(discard_all))
    tablet.socket.setsockopt(socket.SOL_SOCKET, SO_ATTACH_FILTER, program)


def check_hold():
    officer, tracker = Client("officer"), Client("tracker")
    lost, waiting = Client("sighter"), Client("sighter")
    for sighter in [lost, waiting]:
        assert sighter.ask("PING\nNEXT") == "OK"
    drop_off_network(lost)

    assert officer.ask("LINE 0 0 90000 0") == "OK"
    assert tracker.ask("BLIP 1 1000 7 -10 2000 7 10") == "OK 1500"
    assert tracker.ask("REPORTED 9000") == "OK"
    handed_out = time.monotonic()
    assert [waiting.receive(), waiting.receive()] == ["OK 1", "1 1500 7 10 pending"]
    held = time.monotonic() - handed_out
    assert 59 < held < 65, f"the lost tablet kept its group for {held:.0f} s"


with tempfile.TemporaryDirectory() as folder, Server(folder=folder):
    check_hold()
