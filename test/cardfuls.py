#!/usr/bin/env python3
"""Reads twenty years of daily strips a cardful at a time, and times the most costly picks."""
import datetime, shutil, sys, time

sys.dont_write_bytecode = True
from harness import connect, publish, start_server

ROOM, BLOCK = 20_000_000, 32_768
DAYS = [datetime.date(2006, 1, 1) + datetime.timedelta(n) for n in range(7_305)]
PICTURES = {f"{day:%Y}/{day} Who?.html": f"strips/{day:%Y/%m/%d}.png" for day in DAYS}  # by page


def open_download():
    client = connect()
    return client, client.open(client.new_reader())


def files_in(lines):
    return [line for line in lines if not line.is_folder]


def pick(client, options, seconds=1):
    """Returns the narrowed listing's lines, and the reply from USED on."""
    start = time.monotonic()
    size, checksum, *rest = client.ask(f"PICK {options}")
    assert time.monotonic() - start < seconds, options[:50]
    return client.listing(size, checksum), rest


def read_in_cardfuls(client, whole, options):
    start, seen = "", []
    while True:
        lines, (used, passed, *onward) = pick(client, options + start)
        files = files_in(lines)
        blocks = sum(-(-line.size // BLOCK) for line in files) + len(lines) - len(files)
        assert int(used) == blocks * BLOCK <= ROOM and passed == "0"

        paths = {line.path for line in files}
        assert all(PICTURES[path] in paths for path in paths if path.endswith(".html"))
        seen += files
        if not onward:
            break
        start = f" from={onward[0]}"

    assert sorted(seen) == sorted(files_in(whole))


def main():
    publish({picture: picture.encode().ljust(20_000) for picture in PICTURES.values()})
    pages = {
        page: f'<img src="../{picture}"><a href="../{tomorrow:%Y}/{tomorrow} Who%3F.html">Next</a>'.encode()
        for (page, picture), tomorrow in zip(PICTURES.items(), DAYS[1:] + DAYS[:1])
    }
    publish(pages)
    server = start_server()
    try:
        client, whole = open_download()
        assert len(files_in(whole)) == 2 * len(DAYS)
        for direction in ["", " backward"]:
            read_in_cardfuls(client, whole, f"room={ROOM} block={BLOCK}{direction}")

        # This is as many paths as fit a request, and each matches every file.
        assert pick(client, "path= " * 5_460)[0] == whole

        # Likewise for skips, and then as many different ones as fit.
        assert pick(client, "skip= " * 5_460) == ([], ["0", "0"])
        skipped = DAYS[:3_115:2]
        lines, _ = pick(client, " ".join(f"skip={day:%Y}/{day}" for day in skipped))
        assert set(lines) <= set(whole)
        assert {line.path for line in set(whole) - set(lines)} == {
            f"{day:%Y}/{day} Who?.html" for day in skipped
        }

        # Skipping a translation and the print masters leaves the cards with just the story.
        publish({f"fr/{page}": text.replace(b'src="../', b'src="/') for page, text in pages.items()})
        publish({f"print/{day}.tif": b"master" for day in DAYS})
        client, larger = open_download()
        assert len(files_in(larger)) == 4 * len(DAYS)
        read_in_cardfuls(client, whole, f"room={ROOM} block={BLOCK} skip=fr/ skip=print/")
        for folder in ["fr", "print"]:
            shutil.rmtree(f"comic/{folder}")

        # Now each page needs all the others, so every turn is tried at length and passed over.
        publish({page: text.replace(b"<a href", b"<iframe src") for page, text in pages.items()})
        client, whole = open_download()
        assert pick(client, f"room={ROOM} block={BLOCK}", seconds=5) == ([], ["0", str(len(DAYS))])
        assert pick(client, "path=2025/")[0] == whole
    finally:
        server.kill()


if __name__ == "__main__":
    main()
