#!/usr/bin/env python3
"""A real signal stops the server. Only the sender who had hung up loses their holding time."""
import shutil
import signal
import sys
import time

sys.dont_write_bytecode = True
from support.harness import ADDRESS, PIECE, Video, client, server, site

HOLD_SECONDS = 4


def send_one_piece(video):
    connection = client.Connection(ADDRESS)
    connection.ask(f"OPEN {video.ticket}")
    connection.ask(f"PUT 0 {PIECE}", video.read_at(0, PIECE))
    return connection


for stop in [signal.SIGTERM, signal.SIGINT]:
    with server(6 * PIECE, hold=f"{HOLD_SECONDS}s") as process:
        videos = silent, stalled, gone = [Video(2 * PIECE) for _ in range(3)]
        fitting, too_large = Video(4 * PIECE), Video(4 * PIECE + 1)
        with send_one_piece(silent), send_one_piece(stalled) as connection:
            connection.socket.sendall(f"PUT {PIECE} {PIECE}\nsome of it".encode())
            with send_one_piece(gone):
                pass
            process.send_signal(stop)
            assert process.wait(30) == 0

    time.sleep(HOLD_SECONDS + 1)
    with server(6 * PIECE), site() as connection:
        try:
            too_large.send(0)
            sys.exit("a sender who was cut off was trimmed")
        except client.Rejected as rejection:
            assert str(rejection) == "full", rejection
        assert fitting.send(0) == (0, 0)
        assert [int(connection.ask(f"STATUS {it.id}")[2]) for it in videos] == [PIECE, PIECE, 0]
    shutil.rmtree("data")
