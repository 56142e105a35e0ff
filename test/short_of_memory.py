#!/usr/bin/env python3
"""Memory runs short. The log says so as README.md quotes it, and a restart with more loses nothing."""
import pathlib
import sys

sys.dont_write_bytecode = True
from support.crowds import create_many
from support.harness import PIECE, Video, refusal, server

CAPACITY = 20 * PIECE
SIGN = "memory is full, so nothing was saved"

with open("log", "w") as log, server(CAPACITY, "15m", memory="48M", log=log) as process:
    finished, unfinished = Video(2 * PIECE), Video(8 * PIECE)
    finished.send()
    unfinished.send(6)
    assert refusal(create_many, 1_000_000, 1) == "down"
    process.terminate()
    assert process.wait(60) == 0

logged = pathlib.Path("log").read_text()
assert SIGN in logged and "damaged" not in logged, logged

with server(CAPACITY, memory="1G"):
    assert unfinished.send() == (6 * PIECE, 8 * PIECE)
    for video in [finished, unfinished]:
        video.check_and_release()
    assert Video(CAPACITY).send() == (0, CAPACITY)

readme = (pathlib.Path(__file__).resolve().parents[1] / "README.md").read_text()
assert SIGN in readme, "README.md doesn't say how a shortage shows in the log"
