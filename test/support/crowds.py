"""Loads of very many uploads, for the scripts that measure disk and memory."""
from concurrent.futures import ThreadPoolExecutor

from .harness import ADDRESS, PIECE, client, site

CLIENTS = 40
BATCH = 100


def share_out(work, items):
    """Has each client work on its share of the items. Returns their results."""
    with ThreadPoolExecutor(CLIENTS) as pool:
        return list(pool.map(work, [items[i::CLIENTS] for i in range(CLIENTS)]))


def create_many(count, size):
    """Returns their tickets."""

    def create(share):
        tickets = []
        with site() as connection:
            for done in range(0, len(share), BATCH):
                batch = min(BATCH, len(share) - done)
                connection.socket.sendall(f"CREATE {size}\n".encode() * batch)
                tickets += [connection.read_reply()[2] for _ in range(batch)]
        return tickets

    return [ticket for tickets in share_out(create, range(count)) for ticket in tickets]


def visit_all(tickets, piece=None):
    """Each sender opens their upload, sends that as its first piece if it's given, and pauses."""

    def visit(share):
        for ticket in share:
            with client.Connection(ADDRESS) as connection:
                connection.ask(f"OPEN {ticket}")
                if piece:
                    connection.ask(f"PUT 0 {PIECE}", piece)
                connection.ask("PAUSE")

    share_out(visit, tickets)
