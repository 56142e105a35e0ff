#!/usr/bin/env python3
"""The files stay within what README.md says to allow, with busy senders and with a million uploads.

Run it as largest.py says. It takes some 7 minutes.
"""
import contextlib
import os
import pathlib
import shutil
import sys
import time
from concurrent.futures import ThreadPoolExecutor

sys.dont_write_bytecode = True
sys.path.insert(0, str(pathlib.Path(__file__).resolve().parents[1] / "test"))
from support.crowds import create_many, send_and_pause_all
from support.harness import ADDRESS, PIECE, client, server, site

MIB = 1 << 20


def allowed(capacity, uploads):
    """README.md's figure."""
    return 10 * capacity + 1024 * MIB + 1024 * uploads


def size_of_files():
    total = 0
    for folder, _, names in os.walk("data"):
        for name in names:
            with contextlib.suppress(FileNotFoundError):
                total += os.stat(os.path.join(folder, name)).st_blocks * 512
    return total


def fits(load, capacity):
    """Looks at the files five times a second. The load returns how many uploads it made."""
    peak = 0
    with ThreadPoolExecutor(1) as pool:
        running = pool.submit(load, capacity)
        while not running.done():
            peak = max(peak, size_of_files())
            time.sleep(0.2)
    uploads = running.result()
    limit = allowed(capacity, uploads)
    print(f"{load.__name__}: {uploads} uploads, {peak // MIB} MiB of {limit // MIB}", flush=True)
    shutil.rmtree("data")
    return peak <= limit


def busy_senders(capacity):
    senders, size, piece = 12, 2 * MIB, os.urandom(PIECE)
    deadline = time.monotonic() + 70

    def keep_sending(_):
        uploads = 0
        with site() as connection:
            while time.monotonic() < deadline:
                _, ticket = connection.create(size)
                client.send(ADDRESS, ticket, size, lambda *_: piece, size // PIECE - 1)
                uploads += 1
        return uploads

    with server(capacity), ThreadPoolExecutor(senders) as pool:
        return sum(pool.map(keep_sending, range(senders)))


def most_uploads(capacity):
    with server(capacity):
        tickets = create_many(1_000_000, 1_000)
        send_and_pause_all(tickets, 1_000, 0)
    with server(capacity):
        send_and_pause_all(tickets, 1_000, 0)
    return len(tickets)


assert all([fits(busy_senders, 384 * MIB), fits(most_uploads, MIB)])
