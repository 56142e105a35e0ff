#!/usr/bin/env python3
"""The sample client sends a file only if it has the size that the upload was created with."""
import pathlib
import subprocess
import sys

sys.dont_write_bytecode = True
from support.harness import ADDRESS, PIECE, Video, client, server, site

SIZE = PIECE + 500


def send_file(video, length):
    pathlib.Path("video").write_bytes(bytes(length))
    command = [sys.executable, client.__file__, ADDRESS, "send", video.ticket, "video"]
    return subprocess.run(command, capture_output=True, text=True, timeout=30)


with server(2 * PIECE), site() as connection:
    video = Video(SIZE)
    for length in [SIZE + 1, 2 * SIZE, SIZE - 1, PIECE, 0]:
        result = send_file(video, length)
        assert (result.returncode, result.stdout) == (1, ""), result
        assert result.stderr == f"failed: the upload has {SIZE} bytes, and the file {length}\n"
        assert connection.ask(f"STATUS {video.id}")[2] == "0"

    assert send_file(video, SIZE).stdout == f"sent from 0 to {SIZE}\n"
