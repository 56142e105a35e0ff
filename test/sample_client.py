#!/usr/bin/env python3
"""The sample client sends a file only if it has the upload's size, and shows and resets the trials."""
import os
import pathlib
import subprocess
import sys

sys.dont_write_bytecode = True
from support.harness import ADDRESS, PIECE, TOKEN, Video, client, server, site

SIZE = PIECE + 500


def send_file(video, length):
    pathlib.Path("video").write_bytes(bytes(length))
    command = [sys.executable, client.__file__, ADDRESS, "send", video.ticket, "video"]
    return subprocess.run(command, capture_output=True, text=True, timeout=30)


def ask(*words):
    command = [sys.executable, client.__file__, ADDRESS, *words]
    env = {**os.environ, "TOKEN": TOKEN}
    output = subprocess.run(command, env=env, capture_output=True, text=True, timeout=30, check=True).stdout
    return [" ".join(line.split()) for line in output.splitlines()]


with server(2 * PIECE), site() as connection:
    video = Video(SIZE)
    for length in [SIZE + 1, 2 * SIZE, SIZE - 1, PIECE, 0]:
        result = send_file(video, length)
        assert (result.returncode, result.stdout) == (1, ""), result
        assert result.stderr == f"failed: the upload has {SIZE} bytes, and the file {length}\n"
        assert connection.ask(f"STATUS {video.id}")[2] == "0"

    assert send_file(video, SIZE).stdout == f"sent from 0 to {SIZE}\n"

    assert ask("TRIALS") == [
        "returns 5",
        "compared real odds soon idle oldest",
        *(f"{name} 0 0 0 0 0" for name in ["discarded", "saved", "lost", "setbacks"]),
    ]
    assert ask("TRIALS", "reset") == ["OK"]
    assert ask("TRIALS")[0] == "returns 0"
    assert ask("POLICY", "soon") == ask("POLICY") == ["OK soon"]
