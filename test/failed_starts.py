#!/usr/bin/env python3
"""Starts that exit don't spend the holding time of a sender whom a shutdown cut off."""
import socket
import sys
import time

sys.dont_write_bytecode = True
from support.harness import ADDRESS, PIECE, Sender, Video, launch, refusal, server, site

HOLD_SECONDS = 4
HOLD = f"{HOLD_SECONDS}s"


def exit_code(capacity):
    with launch(capacity, HOLD) as process:
        assert not process.stdout.readline(), "the server has started"
        return process.wait(30)


with server(10 * PIECE, HOLD) as process:
    ann, bo = Video(8 * PIECE), Video(8 * PIECE)
    with Sender(ann, 6):
        process.terminate()
        assert process.wait(30) == 0

assert exit_code(PIECE) == 2
time.sleep(HOLD_SECONDS + 1)
assert exit_code(PIECE) == 2
host, port = ADDRESS.split(":")
with socket.create_server((host, int(port))):
    assert exit_code(10 * PIECE) == 1
time.sleep(HOLD_SECONDS + 1)

with server(10 * PIECE, HOLD), site() as connection:
    assert refusal(bo.send, 0) == "full"
    assert connection.ask(f"STATUS {ann.id}")[2] == str(6 * PIECE)
    time.sleep(HOLD_SECONDS)
    assert bo.send(0) == (0, 0)
