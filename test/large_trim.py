#!/usr/bin/env python3
"""Small senders keep arriving on real sockets while the whole area is trimmed for a large one."""
import sys
from concurrent.futures import ThreadPoolExecutor

sys.dont_write_bytecode = True
from support.harness import PIECE, Video, refusal, report, server, trials

CAPACITY = 3000 * PIECE

with server(CAPACITY), ThreadPoolExecutor(10) as senders:
    list(senders.map(lambda _: Video(101 * PIECE).send(100), range(29)))
    large, latecomers = Video(CAPACITY), [Video(PIECE) for _ in range(9)]

    sending = senders.submit(large.send)
    while report()["discarded"] == 0 and not sending.done():
        pass
    assert set(senders.map(lambda video: refusal(video.send), latecomers)) == {"full"}
    assert sending.result() == (0, CAPACITY)
    assert report()["discarded"] == 2900 * PIECE
    assert all(column["discarded"] == 2900 * PIECE for column in trials().values())
    large.check_and_release()
