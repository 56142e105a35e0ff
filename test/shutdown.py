#!/usr/bin/env python3
"""A real signal stops the server. Only the sender who had hung up loses their holding time."""
import shutil
import signal
import sys
import time

sys.dont_write_bytecode = True
from support.harness import PIECE, Sender, Video, refusal, server, site

HOLD_SECONDS = 4

for stop in [signal.SIGTERM, signal.SIGINT]:
    with server(6 * PIECE, hold=f"{HOLD_SECONDS}s") as process:
        videos = silent, stalled, gone = [Video(2 * PIECE) for _ in range(3)]
        fitting, too_large = Video(4 * PIECE), Video(4 * PIECE + 1)
        with Sender(silent, 1), Sender(stalled, 1) as connection:
            connection.socket.sendall(f"PUT {PIECE} {PIECE}\nsome of it".encode())
            with Sender(gone, 1):
                pass
            process.send_signal(stop)
            assert process.wait(30) == 0

    time.sleep(HOLD_SECONDS + 1)
    with server(6 * PIECE), site() as connection:
        assert refusal(too_large.send, 0) == "full"
        assert fitting.send(0) == (0, 0)
        assert [int(connection.ask(f"STATUS {it.id}")[2]) for it in videos] == [PIECE, PIECE, 0]
    shutil.rmtree("data")
