#!/usr/bin/env python3
"""Senders use up the connections of a server that has few. One ticket can't do that alone."""
import contextlib
import sys

sys.dont_write_bytecode = True
from support.harness import PIECE, Sender, Video, refusal, server

MAX_FILES = 400


def open_until_busy(videos, connections):
    """Leaves the connections open, and returns how many there are."""
    for count, video in enumerate(videos):
        reason = refusal(lambda: connections.enter_context(Sender(video, 0)))
        if reason:
            assert reason == "busy", reason
            return count
    sys.exit("nobody was told that the server is busy")


with server(1000 * PIECE, max_files=MAX_FILES):
    greedy, other = Video(1), Video(1)
    crowd = [Video(1) for _ in range(MAX_FILES)]
    with contextlib.ExitStack() as connections:
        open_until_busy([greedy] * MAX_FILES, connections)
        assert other.send() == (0, 1)
        other.check_and_release()

        assert open_until_busy(crowd, connections) > MAX_FILES // 2
