#!/usr/bin/env python3
"""One piece is damaged on disk. What needs it gets ERR down, and README.md's steps for that work."""
import pathlib
import sys
import time

sys.dont_write_bytecode = True
from support.harness import PIECE, Video, ask, refusal, server, site

CAPACITY = 2000 * PIECE
UPKEEP_SECONDS = 10


def damage(piece):
    """Returns whether the piece had left the store's log, which is checked at startup."""
    for path in pathlib.Path("data").rglob("*.table"):
        at = path.read_bytes().find(piece[:100])
        if at >= 0:
            with path.open("r+b") as file:
                file.seek(at)
                return file.write(bytes(100)) > 0
    return False


with server(CAPACITY) as process:
    damaged, intact, unfinished = Video(1900 * PIECE), Video(PIECE), Video(2 * PIECE)
    for video in [damaged, intact]:
        video.send()
    unfinished.send(1)
    deadline = time.monotonic() + 60
    while not any(pathlib.Path("data").rglob("*.table")) and time.monotonic() < deadline:
        time.sleep(0.1)
    process.terminate()
    assert process.wait(60) == 0

assert damage(damaged.read_at(0, PIECE))
with server(CAPACITY) as process:
    assert refusal(ask, f"READ {damaged.id} 0") == "down"
    assert refusal(ask, f"RELEASE {damaged.id}") == "down"

    time.sleep(UPKEEP_SECONDS + 3)
    assert process.poll() is None, "the server has stopped"
    with site() as connection:
        assert list(connection.pieces(intact.id)) == [intact.read_at(0, PIECE)]

with open("log", "w") as log, server(CAPACITY, log=log):
    needs_room = Video(CAPACITY - PIECE)
    assert refusal(needs_room.send) == "down"
assert "damaged_row" in pathlib.Path("log").read_text()

# A larger area lets senders finish, and then the site collects all that's left.
with server(2 * CAPACITY), site() as connection:
    assert needs_room.send() == (0, needs_room.size)
    assert connection.listing("FINISHED") == [f"{it.id} {it.size}" for it in [intact, needs_room]]
    intact.check_and_release()
    needs_room.check()

    # To remove many pieces, the store reads around them. The ids decide if that reaches the damage.
    assert refusal(ask, f"RELEASE {needs_room.id}") in [None, "down"]
    assert connection.listing("FINISHED") == []

pathlib.Path("data").rename("data.damaged")
with server(CAPACITY):
    assert refusal(unfinished.send) == refusal(intact.send) == "unknown"
    replacement = Video(CAPACITY)
    assert replacement.send() == (0, CAPACITY)
    replacement.check_and_release()
