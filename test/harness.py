"""What the scripts here and in slow/ share: the built server, and a client of it.

PROGRAM is the server's path, and PORT is a free port. The test runner sets both.
"""
import os
import socket
import subprocess

TOKENS = {role: os.urandom(16).hex() for role in ["officer", "tracker", "sighter"]}
ADDRESS = ("127.0.0.1", int(os.environ["PORT"]))


class Server:
    """Runs for as long as its `with` block, and is then killed. Its data is in `folder`/data."""

    def __init__(self, *flags, folder=None, log=None):
        program = os.path.abspath(os.environ["PROGRAM"])
        self.command = [program, "--listen", "%s:%d" % ADDRESS, *flags]
        self.folder, self.log = folder, log

    def __enter__(self):
        self.start()
        return self

    def __exit__(self, *_):
        self.kill()

    def start(self):
        env = os.environ | {f"{role.upper()}_TOKENS": f"{role}:{TOKENS[role]}" for role in TOKENS}
        self.process = subprocess.Popen(
            self.command, cwd=self.folder, env=env, stdout=subprocess.PIPE, stderr=self.log
        )
        if not self.process.stdout.readline().startswith(b"listening"):
            self.kill()
            raise AssertionError("the server didn't start")

    def kill(self):
        self.process.kill()
        self.process.wait()

    def kill_and_start(self):
        self.kill()
        self.start()

    def stop(self):
        self.process.terminate()
        assert self.process.wait(10) == 0, "the server didn't stop cleanly"


class Client:
    """A connection that has signed in. It gives up on a reply after `timeout` seconds."""

    def __init__(self, role, timeout=120):
        self.socket = socket.create_connection(ADDRESS, timeout=timeout)
        self.replies = self.socket.makefile()
        assert self.ask(f"HELLO {role} {TOKENS[role]}") == f"OK {role}"

    def send(self, request):
        self.socket.sendall(f"{request}\n".encode())

    def receive(self):
        return self.replies.readline().strip()

    def ask(self, request):
        """Returns the first line of the reply."""
        self.send(request)
        return self.receive()

    def listing(self, request):
        """Returns the words of each line, or None if the server has closed the connection."""
        header = self.ask(request).split()
        if not header:
            return None
        return [self.receive().split() for _ in range(int(header[1]))]
