#!/usr/bin/env python3
"""Checks that symbolic links among twenty years' folders neither slow the server nor add files."""
import os, sys, time

sys.dont_write_bytecode = True
from harness import Device, connect, download, publish, start_server

YEARS = range(2006, 2026)


def main():
    strips = {f"{year}/a.png": str(year).encode() for year in YEARS}
    publish(strips | {
        "index.html": b'<img src="2006/next/next/latest/prev/a.png">',
        "far.html": b'<img src="2006/' + b"next/prev/" * 250_000 + b'a.png">',
    })
    for year in YEARS:
        for name, target in [("first", YEARS[0]), ("latest", YEARS[-1]), ("prev", year - 1), ("next", year + 1)]:
            if target in YEARS:
                os.symlink(f"../{target}", f"comic/{year}/{name}")

    start = time.monotonic()
    server = start_server()
    try:
        client = connect()
        token = client.new_reader()
        lines = client.open(token)
        assert time.monotonic() - start < 10
        assert [line.path for line in lines if line.is_folder] == [str(year) for year in YEARS]
        assert download(Device(), token) == strips | {
            "index.html": b'<img src="2024/a.png">',
            "far.html": b'<img src="2006/a.png">',
        }
    finally:
        server.kill()


if __name__ == "__main__":
    main()
