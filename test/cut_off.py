#!/usr/bin/env python3
"""The server is killed while it trims for a returning sender, who keeps the time they were promised."""
import sys

sys.dont_write_bytecode = True
from support.harness import ADDRESS, PIECE, Video, client, refusal, report, server, site

CAPACITY = 8000 * PIECE

with server(CAPACITY, hold="15m") as process, site() as connection:
    ann, bo, cy = Video(CAPACITY), Video(CAPACITY), Video(7990 * PIECE)
    ann.send(6)
    connection.ask("HOLD 0")
    cy.send(7989)
    with client.Connection(ADDRESS) as returning:
        returning.socket.sendall(f"OPEN {ann.ticket}\n".encode())
        while report()["discarded"] == 0:
            pass
        process.kill()

with server(CAPACITY, hold="15m"), site() as connection:
    assert refusal(bo.send, 0) == "full"
    assert connection.ask(f"STATUS {ann.id}")[1:3] == ["away", str(6 * PIECE)]
