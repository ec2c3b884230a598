#!/usr/bin/env python3
"""Downloads twenty years of strips from the built server, onto several devices at once.

Names and links are judged by Python's own Unicode, HTML and URL libraries, which share no code with
the server.
"""
import datetime, random, signal, sys
from concurrent.futures import ThreadPoolExecutor
from html.parser import HTMLParser
from urllib.parse import quote, unquote, urljoin, urlsplit

sys.dont_write_bytecode = True
from harness import Device, connect, download, publish, start_server

TITLES = ["Who? Me!", "who? me!", "Café: Part 2", "Cafe\u0301: Part 2", "100% #1 <Fan> & Co.", "猫の日",
          "The One Where Nothing Happens for Far Too Long a Time"]

DEVICES = [
    Device(),
    Device(ignores_case=True, forbidden='<>:"|?*', max_path=240, max_file=1 << 20),
    Device(True, True, '<>:"|?* _%#&', max_name=12, max_path=40, max_file=4096),
]


def make_collection(day_count):
    """Returns the contents of each file, by its path."""
    days = [datetime.date(2005, 1, 1) + datetime.timedelta(n) for n in range(day_count)]
    stems = [f"{'Strips' if n % 2 else 'strips'}/{day:%Y/%m}/{TITLES[n % 7]} {day.day // 2}"
             for n, day in enumerate(days)]
    files = {"extras/aux.png": b"", "extras/Poster?.png": random.Random(0).randbytes(3_000_000)}
    rows = []
    for n, (day, stem) in enumerate(zip(days, stems)):
        files[f"{stem}.png"] = random.Random(n).randbytes(9_000 if n % 50 == 0 else 500)
        neighbors = "".join(f'<a href="../../../{quote(other)}.html">Go</a>' for other in stems[max(n - 1, 0):n + 2])
        files[f"{stem}.html"] = (f'<img src="{quote(stem.split("/")[-1])}.png">{neighbors}'
                                 f'<a href="/archive/#{day}">Archive</a>').encode()
        rows.append(f'<li id="{day}"><a href="/{quote(stem)}.html">{day}</a>\n')
    files["archive/index.html"] = ("<title>Archive</title><body><ul>" + "".join(rows)).encode()
    files["index.html"] = b'<a href="archive/">All</a><a href="extras/Poster%3F.png">Poster</a><a href=extras/aux.png>'
    return files


class Page(HTMLParser):
    """A page's links and anchors, read on through all of its sheets."""

    def __init__(self, files, path):
        super().__init__()
        self.links, self.parts, self.anchors, self.next = [], [], {}, path
        while self.next:
            self.path, self.next = self.next, None
            self.feed(files[self.path].decode())

    def handle_starttag(self, tag, pairs):
        attributes = dict(pairs)
        if "id" in attributes:
            self.anchors[attributes["id"]] = self.path
        if url := attributes.get("href") or attributes.get("src"):
            target = urlsplit(urljoin(f"http://site/{quote(self.path)}", url))
            path = unquote(target.path[1:]) + "index.html" * target.path.endswith("/")
            if attributes.get("rel") == "next":
                self.next = path
            elif "download" in attributes:
                self.parts.append(path)
            else:
                self.links.append((path, target.fragment))

    def handle_data(self, text):
        if text == "[This picture is in parts]":
            self.links.pop()


def follow_links(original, saved):
    """Follows every link in both trees side by side, and returns where each file was found."""
    places, pages, waiting, anchored = {"index.html": "index.html"}, {}, ["index.html"], []
    while waiting:
        source = waiting.pop()
        place = places[source]
        if source.endswith(".html"):
            pages[source] = Page(saved, place)
            for (target, anchor), (found, new_anchor) in zip(Page(original, source).links, pages[source].links, strict=True):
                assert anchor == new_anchor
                if anchor:
                    anchored.append((target, anchor, found))
                    continue
                if target not in places:
                    waiting.append(target)
                assert places.setdefault(target, found) == found
        elif place.endswith(".html"):
            assert b"".join(saved[part] for part in Page(saved, place).parts) == original[source]
        else:
            assert saved[place] == original[source]
    assert all(pages[target].anchors[anchor] == found for target, anchor, found in anchored)
    assert len(set(places.values())) == len(places) == len(original)
    return places


def visit_all(original, tokens):
    with ThreadPoolExecutor() as pool:
        return [(saved, follow_links(original, saved)) for saved in pool.map(download, DEVICES, tokens)]


def main():
    original = make_collection(7_305)
    publish(original)
    server = start_server()
    try:
        tokens = [connect().new_reader(device.limits()) for device in DEVICES]
        first_visits = visit_all(original, tokens)
        server.kill()
        server.wait()

        # The new files include some that sort first, and want names that have been given out.
        later = make_collection(7_305 + 60)
        rivals = ["EXTRAS/AUX.PNG", "extras/POSTER_.png", "extras/Poster_.png.001", "extras/_aux.png"]
        for path in rivals:
            later[path] = path.encode()
            later["index.html"] += f'<a href="{path}">New</a>'.encode()
        publish(later)
        server = start_server()
        for (saved, places), (saved_later, places_later) in zip(first_visits, visit_all(later, tokens)):
            assert places.items() <= places_later.items()
            assert all(saved_later[path] == contents for path, contents in saved.items() if not path.endswith(".html"))

        server.send_signal(signal.SIGTERM)
        assert server.wait(10) == 0
    finally:
        server.kill()


if __name__ == "__main__":
    main()
