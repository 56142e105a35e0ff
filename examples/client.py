#!/usr/bin/env python3
"""A small client for the upload server, which the test scripts use too.

    client.py HOST:PORT send TICKET FILE [PIECES]   send FILE, or pause after that many pieces
    client.py HOST:PORT fetch ID                    write a finished upload to standard output
    client.py HOST:PORT COMMAND...                  any of the site's commands, such as REPORT or TRIALS

The last two sign in with the token in TOKEN.
"""
import os
import socket
import sys


class Rejected(Exception):
    """The server replied with ERR, and this word."""


class WrongSize(Exception):
    """The file doesn't have the size that the upload was created with."""


class Connection:
    def __init__(self, address):
        host, port = address.rsplit(":", 1)
        self.socket = socket.create_connection((host, int(port)), timeout=120)
        self.input = self.socket.makefile("rb")

    def __enter__(self):
        return self

    def __exit__(self, *_):
        self.input.close()
        self.socket.close()

    def read_line(self):
        line = self.input.readline()
        if not line.endswith(b"\n"):
            raise ConnectionError("the server closed the connection")
        return line.decode().rstrip("\n")

    def read_reply(self):
        words = self.read_line().split()
        if words[0] == "ERR":
            raise Rejected(words[1])
        return words

    def ask(self, line, body=b""):
        self.socket.sendall(line.encode() + b"\n" + body)
        return self.read_reply()


class Site(Connection):
    def __init__(self, address, token):
        super().__init__(address)
        self.ask(f"AUTH {token}")

    def create(self, size):
        """Returns the new upload's id and ticket."""
        return self.ask(f"CREATE {size}")[1:]

    def listing(self, command):
        return [self.read_line() for _ in range(int(self.ask(command)[1]))]

    def pieces(self, upload_id):
        offset, size = 0, int(self.ask(f"STATUS {upload_id}")[3])
        while offset < size:
            length = int(self.ask(f"READ {upload_id} {offset}")[1])
            piece = self.input.read(length)
            if len(piece) < length:
                raise ConnectionError("the server closed the connection")
            yield piece
            offset += length


def send(address, ticket, file_size, read_at, max_pieces=None):
    """Sends what the server lacks. Returns where it began and stopped, or None if nothing was left."""
    with Connection(address) as server:
        reply = server.ask(f"OPEN {ticket}")
        if reply == ["DONE"]:
            return None
        start, size, piece_size = map(int, reply[1:4])
        if size != file_size:
            raise WrongSize(f"the upload has {size} bytes, and the file {file_size}")
        for offset in range(start, size, piece_size)[:max_pieces]:
            length = min(piece_size, size - offset)
            if server.ask(f"PUT {offset} {length}", read_at(offset, length)) == ["DONE"]:
                return start, size
        return start, int(server.ask("PAUSE")[1])


def main(address, command, *args):
    if command == "send":
        max_pieces = int(args[2]) if len(args) > 2 else None
        with open(args[1], "rb") as file:
            read_at = lambda offset, length: os.pread(file.fileno(), length, offset)
            sent = send(address, args[0], os.fstat(file.fileno()).st_size, read_at, max_pieces)
        print(f"sent from {sent[0]} to {sent[1]}" if sent else "already finished")
        return
    with Site(address, os.environ["TOKEN"]) as site:
        if command == "fetch":
            sys.stdout.buffer.writelines(site.pieces(args[0]))
        elif command in ("FINISHED", "REPORT", "ODDS") or (command == "TRIALS" and not args):
            sys.stdout.writelines(line + "\n" for line in site.listing(command))
        else:
            print(*site.ask(" ".join([command, *args])))


if __name__ == "__main__":
    if len(sys.argv) < 3:
        sys.exit(__doc__)
    try:
        main(*sys.argv[1:])
    except (Rejected, WrongSize, OSError) as error:
        sys.exit(f"failed: {error}")
