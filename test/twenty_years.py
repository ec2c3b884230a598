#!/usr/bin/env python3
"""Downloads twenty years of strips from the built server, onto several devices at once.

Names and links are judged by Python's own Unicode, HTML and URL libraries, which share no code with
the server. The test runner sets PROGRAM and PORT.
"""
import datetime, hashlib, os, random, signal, socket, subprocess, unicodedata
from concurrent.futures import ThreadPoolExecutor
from dataclasses import dataclass
from html.parser import HTMLParser
from pathlib import Path
from urllib.parse import quote, unquote, urljoin, urlsplit

PORT = int(os.environ["PORT"])
TITLES = ["Who? Me!", "who? me!", "Café: Part 2", "Cafe\u0301: Part 2", "100% #1 <Fan> & Co.", "猫の日",
          "The One Where Nothing Happens for Far Too Long a Time"]


@dataclass
class Device:
    ignores_case: bool = False
    is_ascii: bool = False
    forbidden: str = ""
    max_name: int = 255
    max_path: int = 4095
    max_file: int = 1 << 40

    def limits(self):
        flags = "ignore-case " * self.ignores_case + "ascii " * self.is_ascii
        return (f"{flags}forbid={quote(self.forbidden)} max-name={self.max_name} "
                f"max-path={self.max_path} max-file={self.max_file}")

    def key(self, path):
        return unicodedata.normalize("NFD", path.casefold() if self.ignores_case else path)


DEVICES = [
    Device(),
    Device(ignores_case=True, forbidden='<>:"|?*', max_path=240, max_file=1 << 20),
    Device(True, True, '<>:"|?* _%#&', max_name=12, max_path=40, max_file=4096),
]


def make_collection(day_count):
    """Returns the contents of each file, by its path."""
    days = [datetime.date(2005, 1, 1) + datetime.timedelta(n) for n in range(day_count)]
    stems = [f"{'Strips' if n % 2 else 'strips'}/{day:%Y/%m}/{TITLES[n % 7]} {day.day // 2}"
             for n, day in enumerate(days)]
    files = {"extras/aux.png": b"", "extras/Poster?.png": random.Random(0).randbytes(3_000_000)}
    rows = []
    for n, (day, stem) in enumerate(zip(days, stems)):
        files[f"{stem}.png"] = random.Random(n).randbytes(9_000 if n % 50 == 0 else 500)
        neighbors = "".join(f'<a href="../../../{quote(other)}.html">Go</a>' for other in stems[max(n - 1, 0):n + 2])
        files[f"{stem}.html"] = (f'<img src="{quote(stem.split("/")[-1])}.png">{neighbors}'
                                 f'<a href="/archive/#{day}">Archive</a>').encode()
        rows.append(f'<li id="{day}"><a href="/{quote(stem)}.html">{day}</a>\n')
    files["archive/index.html"] = ("<title>Archive</title><body><ul>" + "".join(rows)).encode()
    files["index.html"] = b'<a href="archive/">All</a><a href="extras/Poster%3F.png">Poster</a><a href=extras/aux.png>'
    return files


def publish(files):
    for path, contents in files.items():
        file = Path("comic", path)
        if not file.exists() or file.read_bytes() != contents:
            file.parent.mkdir(parents=True, exist_ok=True)
            file.write_bytes(contents)


def start_server():
    command = [os.environ["PROGRAM"], "--listen", f"127.0.0.1:{PORT}", "--collection", "comic", "--data", "data"]
    server = subprocess.Popen(command, stdout=subprocess.PIPE)
    assert server.stdout.readline().startswith(b"listening")
    return server


def sha256(contents):
    return hashlib.sha256(contents).hexdigest()


class Client:
    def __init__(self):
        self.stream = socket.create_connection(("127.0.0.1", PORT), timeout=120).makefile("rwb")

    def ask(self, request, expected):
        self.stream.write(request.encode() + b"\n")
        self.stream.flush()
        status, *words = self.stream.readline().decode().split()
        assert status == expected, (request, status, words)
        return words

    def fetch(self, size, request_at):
        contents = b""
        while len(contents) < size:
            piece_size, checksum = self.ask(request_at(len(contents)), "PIECE")
            piece = self.stream.read(int(piece_size))
            assert piece and sha256(piece) == checksum
            contents += piece
        return contents


def download(device, token):
    """Returns the contents of each file on the device, having checked that they all fit."""
    client = Client()
    size, checksum = client.ask(f"OPEN {token}", "OK")
    listing = client.fetch(int(size), lambda offset: f"LIST {offset}")
    assert sha256(listing) == checksum
    saved, folders, keys = {}, {""}, set()
    for line in listing.decode().split("\n")[:-1]:
        kind, path = line.split(" ", 1)
        if kind == "file":
            size, version, path = path.split(" ", 2)
            saved[path] = client.fetch(int(size), lambda offset: f"READ {version} {offset} {path}")
            assert len(saved[path]) == int(size) <= device.max_file
            assert sha256(saved[path]) == version or path.rpartition(".")[2].isdigit()
        else:
            folders.add(path)
        folder, _, name = path.rpartition("/")
        assert folder in folders and device.key(path) not in keys, path
        keys.add(device.key(path))
        assert len(name.encode()) <= device.max_name and len(path.encode()) <= device.max_path, path
        assert not set(name) & set(device.forbidden) and (name.isascii() or not device.is_ascii), path
    return saved


class Page(HTMLParser):
    """A page's links and anchors, read on through all of its sheets."""

    def __init__(self, files, path):
        super().__init__()
        self.links, self.parts, self.anchors, self.next = [], [], {}, path
        while self.next:
            self.path, self.next = self.next, None
            self.feed(files[self.path].decode())

    def handle_starttag(self, tag, pairs):
        attributes = dict(pairs)
        if "id" in attributes:
            self.anchors[attributes["id"]] = self.path
        if url := attributes.get("href") or attributes.get("src"):
            target = urlsplit(urljoin(f"http://site/{quote(self.path)}", url))
            path = unquote(target.path[1:]) + "index.html" * target.path.endswith("/")
            if attributes.get("rel") == "next":
                self.next = path
            elif "download" in attributes:
                self.parts.append(path)
            else:
                self.links.append((path, target.fragment))

    def handle_data(self, text):
        if text == "[This picture is in parts]":
            self.links.pop()


def follow_links(original, saved):
    """Follows every link in both trees side by side, and returns where each file was found."""
    places, pages, waiting, anchored = {"index.html": "index.html"}, {}, ["index.html"], []
    while waiting:
        source = waiting.pop()
        place = places[source]
        if source.endswith(".html"):
            pages[source] = Page(saved, place)
            for (target, anchor), (found, new_anchor) in zip(Page(original, source).links, pages[source].links, strict=True):
                assert anchor == new_anchor
                if anchor:
                    anchored.append((target, anchor, found))
                    continue
                if target not in places:
                    waiting.append(target)
                assert places.setdefault(target, found) == found
        elif place.endswith(".html"):
            assert b"".join(saved[part] for part in Page(saved, place).parts) == original[source]
        else:
            assert saved[place] == original[source]
    assert all(pages[target].anchors[anchor] == found for target, anchor, found in anchored)
    assert len(set(places.values())) == len(places) == len(original)
    return places


def visit_all(original, tokens):
    with ThreadPoolExecutor() as pool:
        return [(saved, follow_links(original, saved)) for saved in pool.map(download, DEVICES, tokens)]


def main():
    original = make_collection(7_305)
    publish(original)
    server = start_server()
    try:
        tokens = [Client().ask(f"NEW {device.limits()}", "OK")[0] for device in DEVICES]
        first_visits = visit_all(original, tokens)
        server.kill()
        server.wait()

        # The new files include some that sort first, and want names that have been given out.
        later = make_collection(7_305 + 60)
        rivals = ["EXTRAS/AUX.PNG", "extras/POSTER_.png", "extras/Poster_.png.001", "extras/_aux.png"]
        for path in rivals:
            later[path] = path.encode()
            later["index.html"] += f'<a href="{path}">New</a>'.encode()
        publish(later)
        server = start_server()
        for (saved, places), (saved_later, places_later) in zip(first_visits, visit_all(later, tokens)):
            assert places.items() <= places_later.items()
            assert all(saved_later[path] == contents for path, contents in saved.items() if not path.endswith(".html"))

        server.send_signal(signal.SIGTERM)
        assert server.wait(10) == 0
    finally:
        server.kill()


if __name__ == "__main__":
    main()
