#!/usr/bin/env python3
"""Swaps a folder for a symbolic link to .git during OPEN, and checks that nothing private is listed."""
import ctypes, os, sys, threading, time
from concurrent.futures import ThreadPoolExecutor

sys.dont_write_bytecode = True
from harness import connect, publish, start_server


def paths_listed(client, token):
    return {line.path for line in client.open(token)}


def put_link():
    os.rename("comic/strips", "strips")
    os.symlink(".git", "comic/strips")


def put_folder():
    os.remove("comic/strips")
    os.rename("strips", "comic/strips")


def swap_until(is_done):
    while not is_done.is_set():
        put_folder()
        put_link()


def exchange_until(is_done):
    """Has the folder be a link, itself and a plain file in turn, with no moment in between."""
    libc, at_cwd, exchange = ctypes.CDLL(None), -100, 2
    while not is_done.is_set():
        for spare in [b"link", b"link", b"file", b"file"]:
            assert libc.renameat2(at_cwd, b"comic/strips", at_cwd, spare, exchange) == 0


def open_while(swap, client, token, pool):
    """Returns every path that's in any of many listings."""
    is_done = threading.Event()
    swapping = pool.submit(swap, is_done)
    try:
        return set().union(*(paths_listed(client, token) for _ in range(5_000)))
    finally:
        is_done.set()
        swapping.result()


def main():
    publish({"strips/a.png": b"strip", ".git/refs/heads/secret-ending/x": b"secret"})
    strips, zips = {"strips", "strips/a.png"}, {"all.zip", "z.zip"}
    server = start_server()
    with ThreadPoolExecutor() as pool:
        try:
            client = connect()
            token = client.new_reader()
            assert paths_listed(client, token) == strips
            for name in zips:
                with open(f"comic/{name}", "wb") as file:
                    file.truncate(10**9)

            slow = pool.submit(paths_listed, client, token)
            time.sleep(0.3)
            put_link()
            assert slow.result() - strips == zips, slow.result()

            for name in zips:
                os.remove(f"comic/{name}")
            paths = open_while(swap_until, client, token, pool)
            assert paths <= strips, paths

            put_folder()
            os.symlink(".git", "link")
            open("file", "w").close()
            paths = open_while(exchange_until, client, token, pool)
            assert paths <= strips | {"strips_2"}, paths
        finally:
            server.kill()


if __name__ == "__main__":
    main()
