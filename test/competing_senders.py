#!/usr/bin/env python3
"""Many senders compete for a small holding area on real sockets, before and after a kill."""
import sys
import time
from concurrent.futures import ThreadPoolExecutor

sys.dont_write_bytecode = True
from support.harness import PIECE, Video, client, report, server, trials

CAPACITY = 400 * PIECE


def send_when_there_is_room(video, max_pieces=None):
    deadline = time.monotonic() + 120
    while True:
        try:
            return video.send(max_pieces)
        except client.Rejected as rejection:
            assert str(rejection) == "full" and time.monotonic() < deadline, rejection
            time.sleep(0.02)


def finish(video):
    """Returns where the server told the sender to continue."""
    start, _ = send_when_there_is_room(video)
    figures = report()
    assert figures["stored"] + figures["reserved"] <= CAPACITY, figures
    video.check_and_release()
    return start


with ThreadPoolExecutor(50) as senders:
    with server(CAPACITY):
        videos = [Video(20 * PIECE + number) for number in range(100)]
        list(senders.map(lambda video: send_when_there_is_room(video, 10), videos))

    with server(CAPACITY) as process:
        saved = sum(senders.map(finish, videos))
        figures = report()
        assert figures["saved"] == saved > 0, figures
        assert figures["lost"] == figures["discarded"] == 1000 * PIECE - saved, figures
        assert figures["stored"] == figures["reserved"] == 0, figures
        assert trials()["real"] == {name: figures[name] for name in trials()["real"]}
        for column in trials().values():
            assert column["lost"] == column["discarded"] == 1000 * PIECE - column["saved"], column

        process.terminate()
        assert process.wait(30) == 0
