#!/usr/bin/env python3
"""One piece is damaged on disk. What needs it gets ERR down, and the other videos can be collected."""
import pathlib
import sys
import time

sys.dont_write_bytecode = True
from support.harness import PIECE, Video, client, server, site

CAPACITY = 2000 * PIECE
UPKEEP_SECONDS = 10


def damage(piece):
    """Returns whether the piece had left the store's log, which is checked at startup."""
    for path in pathlib.Path("data").rglob("*.table"):
        at = path.read_bytes().find(piece[:100])
        if at >= 0:
            with path.open("r+b") as file:
                file.seek(at)
                return file.write(bytes(100)) > 0
    return False


def rejection_of(command):
    try:
        with site() as connection:
            connection.ask(command)
    except client.Rejected as rejection:
        return str(rejection)


with server(CAPACITY) as process:
    damaged, intact = Video(1900 * PIECE), Video(PIECE)
    for video in [damaged, intact]:
        video.send()
    deadline = time.monotonic() + 60
    while not any(pathlib.Path("data").rglob("*.table")) and time.monotonic() < deadline:
        time.sleep(0.1)
    process.terminate()
    assert process.wait(60) == 0

assert damage(damaged.read_at(0, PIECE))
with server(CAPACITY) as process:
    assert rejection_of(f"READ {damaged.id} 0") == "down"
    assert rejection_of(f"RELEASE {damaged.id}") == "down"

    time.sleep(UPKEEP_SECONDS + 3)
    assert process.poll() is None, "the server has stopped"
    with site() as connection:
        assert list(connection.pieces(intact.id)) == [intact.read_at(0, PIECE)]
