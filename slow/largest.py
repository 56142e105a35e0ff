#!/usr/bin/env python3
"""The largest upload, and the most uploads. It takes minutes, and about 15 GB of disk.

Run it in an empty folder, with the built server's path in PROGRAM and a free port in PORT.
"""
import contextlib
import pathlib
import sys
import time
from concurrent.futures import ThreadPoolExecutor

sys.dont_write_bytecode = True
sys.path.insert(0, str(pathlib.Path(__file__).resolve().parents[1] / "test"))
from support.crowds import create_many
from support.harness import PIECE, Video, refusal, report, server, site, trials

MAX_SIZE = 2 << 30
MAX_UPLOADS = 1_000_000
ABANDONED = 32_000


@contextlib.contextmanager
def timed(name):
    start = time.monotonic()
    yield
    print(f"{name}: {time.monotonic() - start:.2f} s", flush=True)


with server(MAX_SIZE):
    first, second = Video(MAX_SIZE), Video(MAX_SIZE)
    with timed("sending all but one piece"):
        first.send(MAX_SIZE // PIECE - 1)
    with timed("trimming all of that"):
        assert second.send(0) == (0, 0)
    with timed("sending it again"):
        assert first.send() == (0, MAX_SIZE)
    with timed("reading and releasing it"):
        first.check_and_release()

    unwanted = Video(MAX_SIZE)
    unwanted.send(MAX_SIZE // PIECE - 1)
    with timed("cancelling all but one piece"), site() as connection:
        connection.ask(f"CANCEL {unwanted.id}")
    assert report()["stored"] == 0

    with timed("filling the area with one-piece uploads"), ThreadPoolExecutor(20) as pool:
        list(pool.map(lambda _: Video(2 * PIECE).send(1), range(ABANDONED)))
    with site() as connection:
        connection.ask("POLICY soon")
        connection.ask("TRIALS reset")
    with timed("trimming all of those"):
        assert second.send(0) == (0, 0)
    assert all(column["discarded"] == ABANDONED * PIECE for column in trials().values())

    with timed("creating the most uploads"):
        create_many(MAX_UPLOADS - ABANDONED - 3, 1)
    assert refusal(Video, 1) == "too_many"

with timed("restarting and reporting"), server(MAX_SIZE):
    assert report()["unopened"] == MAX_UPLOADS - ABANDONED - 3
    assert trials()["soon"]["discarded"] == ABANDONED * PIECE
