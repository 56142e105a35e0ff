"""Loads of very many uploads, for the scripts that measure disk and memory."""
import os
from concurrent.futures import ThreadPoolExecutor

from .harness import ADDRESS, PIECE, client, site

CLIENTS = 40
BATCH = 100


def share_out(work, items):
    """Has each client work on its share of the items. Returns their results."""
    with ThreadPoolExecutor(CLIENTS) as pool:
        return list(pool.map(work, [items[i::CLIENTS] for i in range(CLIENTS)]))


def create_many(count, size):
    """Returns their tickets."""

    def create(share):
        tickets = []
        with site() as connection:
            for done in range(0, len(share), BATCH):
                batch = min(BATCH, len(share) - done)
                connection.socket.sendall(f"CREATE {size}\n".encode() * batch)
                tickets += [connection.read_reply()[2] for _ in range(batch)]
        return tickets

    return [ticket for tickets in share_out(create, range(count)) for ticket in tickets]


def send_and_pause_all(tickets, size, pieces):
    """Each sender opens their upload, which has that size, sends that many pieces, and pauses."""
    piece = os.urandom(PIECE)

    def send_and_pause(share):
        for ticket in share:
            client.send(ADDRESS, ticket, size, lambda *_: piece, pieces)

    share_out(send_and_pause, tickets)
