"""Runs the built server, which PROGRAM names, in the current folder."""
import contextlib
import hashlib
import os
import pathlib
import resource
import subprocess
import sys

sys.path.insert(0, str(pathlib.Path(__file__).resolve().parents[2] / "examples"))
import client

PIECE = 65536
TOKEN = "0123456789abcdef"
ADDRESS = f"127.0.0.1:{os.environ['PORT']}"


@contextlib.contextmanager
def launch(capacity, hold="0s", max_files=None, memory=None, log=None):
    command = [os.environ["PROGRAM"], "--listen", ADDRESS, "--capacity", str(capacity), "--hold", hold]
    env = {**os.environ, "TOKENS": f"site:{TOKEN}"}
    if memory:
        env["STET_MEMORY"] = memory
    limit = max_files and (lambda: resource.setrlimit(resource.RLIMIT_NOFILE, (max_files, max_files)))
    with subprocess.Popen(command, env=env, stdout=subprocess.PIPE, stderr=log, preexec_fn=limit) as process:
        try:
            yield process
        finally:
            process.kill()


@contextlib.contextmanager
def server(*settings, **named_settings):
    """As `launch`, but waits until it listens."""
    with launch(*settings, **named_settings) as process:
        assert process.stdout.readline().startswith(b"listening"), "the server didn't start"
        yield process


def site():
    return client.Site(ADDRESS, TOKEN)


def ask(command):
    """Sends one command as the site, on a connection of its own."""
    with site() as connection:
        return connection.ask(command)


def refusal(action, *arguments):
    """Calls the action. Returns the word of the ERR that it gets, or None if it succeeds."""
    try:
        action(*arguments)
    except client.Rejected as rejection:
        return str(rejection)
    return None


def report():
    """Returns REPORT's figures by name. Of those that are compared, it has the policy's."""
    with site() as connection:
        rows = [line.split() for line in connection.listing("REPORT")]
    return {row[0]: int(row[1]) for row in rows if row[0] != "compared"}


def trials():
    """Returns TRIALS' compared figures by heading, and then by name."""
    with site() as connection:
        _, headings, *rows = [line.split() for line in connection.listing("TRIALS")]
    return {heading: {row[0]: int(row[i]) for row in rows} for i, heading in enumerate(headings) if i > 0}


class Video:
    """An upload in which every piece has different bytes."""

    def __init__(self, size):
        self.size = size
        with site() as connection:
            self.id, self.ticket = connection.create(size)

    def read_at(self, offset, length):
        return hashlib.shake_128(f"{self.id} {offset}".encode()).digest(length)

    def send(self, max_pieces=None):
        return client.send(ADDRESS, self.ticket, self.size, self.read_at, max_pieces)

    def check(self):
        with site() as connection:
            offsets = range(0, self.size, PIECE)
            for offset, piece in zip(offsets, connection.pieces(self.id), strict=True):
                assert piece == self.read_at(offset, min(PIECE, self.size - offset)), offset

    def check_and_release(self):
        self.check()
        ask(f"RELEASE {self.id}")


class Sender(client.Connection):
    """Opens a new upload, sends that many of its pieces, and stays connected."""

    def __init__(self, video, pieces):
        super().__init__(ADDRESS)
        self.hold_seconds = int(self.ask(f"OPEN {video.ticket}")[4])
        for offset in range(0, pieces * PIECE, PIECE):
            self.ask(f"PUT {offset} {PIECE}", video.read_at(offset, PIECE))
