"""What the scripts that run the built server share.

PROGRAM is the server and PORT a free port. The files are written in the current folder.
"""
import contextlib
import os
import socket
import subprocess
import time
from pathlib import Path

HOST, PORT = "127.0.0.1", int(os.environ["PORT"])
END_ROW = "END OF FILE\n"


def expect(actual, *allowed):
    assert actual in allowed, f"got {actual!r}, and not {' or '.join(map(repr, allowed))}"


def run_checks(*checks):
    for check in checks:
        began = time.monotonic()
        check()
        print(f"{check.__name__}: {time.monotonic() - began:.2f} s")


def command(records):
    return [os.environ["PROGRAM"], "--listen", f"{HOST}:{PORT}", "--records", records]


@contextlib.contextmanager
def serving(records):
    """Starts the server, and gives its process once it's listening."""
    with subprocess.Popen(command(records), stdout=subprocess.PIPE, text=True) as server:
        try:
            expect(server.stdout.readline(), f"listening on {HOST}:{PORT}\n")
            yield server
        finally:
            server.kill()


def run_until_exit(records):
    """Runs a server that can't start, and returns its exit code and its log."""
    ended = subprocess.run(command(records), capture_output=True, text=True, timeout=30)
    return ended.returncode, ended.stderr


class Scanner(socket.socket):
    def __init__(self):
        super().__init__(socket.AF_INET, socket.SOCK_DGRAM)
        self.settimeout(30)
        self.connect((HOST, PORT))

    def reply(self):
        return self.recv(2000).decode()

    def ask(self, request):
        self.send(request)
        return self.reply()


def replace_file(path, text, modified=None):
    """Writes a new file, and renames it over the old."""
    Path("draft").write_text(text)
    if modified:
        os.utime("draft", (modified, modified))
    os.replace("draft", path)
