#!/usr/bin/env python3
"""Senders' last pieces race with the site's cancels on real sockets, and then the server is killed."""
import sys
from concurrent.futures import ThreadPoolExecutor

sys.dont_write_bytecode = True
from support.harness import PIECE, Sender, Video, report, server, site

RACES = 500
CAPACITY = 2 * RACES * PIECE


def race(number):
    """Returns the video, and whether it was finished."""
    video = Video(PIECE + 1)
    with Sender(video, 1) as sender, site() as canceller:
        requests = [
            (sender, f"PUT {PIECE} 1\n".encode() + video.read_at(PIECE, 1)),
            (canceller, f"CANCEL {video.id}\n".encode()),
        ]
        for connection, request in requests[:: 1 if number % 2 else -1]:
            connection.socket.sendall(request)
        replies = sender.read_line(), canceller.read_line()
    assert replies in [("DONE", "ERR finished"), ("ERR cancelled", "OK")], replies
    return video, replies[0] == "DONE"


with server(CAPACITY), ThreadPoolExecutor(20) as pool:
    results = list(pool.map(race, range(RACES)))

with server(CAPACITY):
    finished = [video for video, is_finished in results if is_finished]
    assert 0 < len(finished) < RACES, len(finished)
    for video in finished:
        video.check_and_release()
    figures = report()
    assert figures["cancelled"] == RACES - len(finished), figures
    assert figures["stored"] == figures["reserved"] == 0, figures
