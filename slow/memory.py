#!/usr/bin/env python3
"""The largest OPENs among 99,000 one-piece uploads, with too little memory and with README.md's.

Run it as largest.py says. It takes some 3 minutes, and about 10 GB of disk.
"""
import pathlib
import sys

sys.dont_write_bytecode = True
ROOT = pathlib.Path(__file__).resolve().parents[1]
sys.path.insert(0, str(ROOT / "test"))
from support.crowds import create_many, send_and_pause_all
from support.harness import PIECE, Video, refusal, report, server

MIB = 1 << 20
UPLOADS = 99_000
CAPACITY = UPLOADS * PIECE
ALLOWED = f"{512 + 1536 * UPLOADS // MIB}M"  # README.md's figure
SIGN = "the work ran out of memory"

with server(CAPACITY + PIECE, memory=ALLOWED):
    send_and_pause_all(create_many(UPLOADS, 2 * PIECE), 2 * PIECE, 1)

with open("log", "w") as log, server(CAPACITY, memory="96M", log=log):
    assert refusal(Video(2048 * MIB).send, 0) == "down"

logged = pathlib.Path("log").read_text()
assert SIGN in logged and "damaged" not in logged, logged

with server(CAPACITY, memory=ALLOWED):
    for size in [16 * MIB, 512 * MIB, 2048 * MIB]:
        assert Video(size).send(0) == (0, 0)
    assert report()["stored"] == CAPACITY - 2048 * MIB

assert SIGN in (ROOT / "README.md").read_text(), "README.md doesn't say how a shortage shows in the log"
