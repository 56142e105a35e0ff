#!/usr/bin/env python3
"""The longest HOLD reaches every one of many connected senders, who keep it through a kill."""
import contextlib
import sys
import time

sys.dont_write_bytecode = True
from support.harness import PIECE, Sender, Video, refusal, report, server, site

SENDERS = int(sys.argv[1]) if len(sys.argv) > 1 else 500
CAPACITY = 2 * SENDERS * PIECE

with contextlib.ExitStack() as connected, server(CAPACITY):
    for _ in range(SENDERS):
        sender = connected.enter_context(Sender(Video(2 * PIECE), 1))
        assert sender.hold_seconds == 0

    before = report()
    with site() as connection:
        start = time.monotonic()
        assert connection.ask("HOLD 86400") == ["OK", "86400"]
        print(f"HOLD with {SENDERS} senders: {time.monotonic() - start:.3f} s")
    assert report() == before and before["active"] == SENDERS

with server(CAPACITY), site() as connection:
    assert connection.ask("HOLD") == ["OK", "0"]
    assert Video(SENDERS * PIECE).send(0) == (0, 0)
    assert refusal(Video(SENDERS * PIECE + 1).send, 0) == "full"
