"""A small client, which shares no code with the server. The scripts in test/ use it too.

    client.py HOST:PORT new [LIMIT...]          adds a reader, and prints their token
    client.py HOST:PORT download TOKEN FOLDER   saves their whole download, and prints each file's path
"""
import hashlib, socket, sys
from pathlib import Path
from typing import NamedTuple


class Line(NamedTuple):
    """One line of a listing. A folder has no size or hash."""
    path: str
    size: int | None = None
    hash: str | None = None

    @property
    def is_folder(self):
        return self.size is None


def parse_line(text):
    kind, rest = text.split(" ", 1)
    if kind == "folder":
        return Line(rest)
    assert kind == "file", text
    size, version, path = rest.split(" ", 2)
    return Line(path, int(size), version)


def sha256(contents):
    return hashlib.sha256(contents).hexdigest()


class Client:
    def __init__(self, host, port):
        self.stream = socket.create_connection((host, port), timeout=120).makefile("rwb")

    def ask(self, request, expected="OK"):
        """Returns the words of the reply, after the first."""
        self.stream.write(request.encode() + b"\n")
        self.stream.flush()
        status, *words = self.stream.readline().decode().split()
        assert status == expected, (request, status, words)
        return words

    def new_reader(self, limits=""):
        """Returns the reader's token."""
        [token] = self.ask(f"NEW {limits}".strip())
        return token

    def open(self, token):
        """Returns the lines of the whole listing."""
        return self.listing(*self.ask(f"OPEN {token}"))

    def listing(self, size, checksum):
        """Returns the lines of the listing that an OPEN or a PICK has just replied about."""
        listing = self.fetch(int(size), lambda offset: f"LIST {offset}")
        assert sha256(listing) == checksum
        return [parse_line(text) for text in listing.decode().split("\n")[:-1]]

    def read(self, line):
        return self.fetch(line.size, lambda offset: f"READ {line.hash} {offset} {line.path}")

    def fetch(self, size, request_at):
        contents = b""
        while len(contents) < size:
            piece_size, checksum = self.ask(request_at(len(contents)), "PIECE")
            piece = self.stream.read(int(piece_size))
            assert piece and sha256(piece) == checksum
            contents += piece
        return contents


def download_into(folder, client, token):
    folder.mkdir(parents=True, exist_ok=True)
    for line in client.open(token):
        place = folder / line.path
        assert place.resolve().is_relative_to(folder.resolve()), line.path
        if line.is_folder:
            place.mkdir(exist_ok=True)
        else:
            place.write_bytes(client.read(line))
            print(line.path)


def client_at(address):
    host, _, port = address.rpartition(":")
    return Client(host, int(port))


def main():
    match sys.argv[1:]:
        case [address, "new", *limits]:
            print(client_at(address).new_reader(" ".join(limits)))
        case [address, "download", token, folder]:
            download_into(Path(folder), client_at(address), token)
        case _:
            sys.exit(__doc__)


if __name__ == "__main__":
    main()
