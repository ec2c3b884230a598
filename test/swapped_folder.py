#!/usr/bin/env python3
"""Swaps a folder for a symbolic link to .git during OPEN, and checks that nothing private is listed."""
import os, sys, threading, time
from concurrent.futures import ThreadPoolExecutor

sys.dont_write_bytecode = True
from twenty_years import Client, publish, start_server


def paths_listed(client, token):
    size, _ = client.ask(f"OPEN {token}", "OK")
    lines = client.fetch(int(size), lambda offset: f"LIST {offset}").decode().splitlines()
    return {line.split()[-1] for line in lines}


def put_link():
    os.rename("comic/strips", "strips")
    os.symlink(".git", "comic/strips")


def put_folder():
    os.remove("comic/strips")
    os.rename("strips", "comic/strips")


def swap_until(is_done):
    while not is_done.is_set():
        put_folder()
        put_link()


def main():
    publish({"strips/a.png": b"strip", ".git/refs/heads/secret-ending/x": b"secret"})
    strips, zips = {"strips", "strips/a.png"}, {"all.zip", "z.zip"}
    server, is_done = start_server(), threading.Event()
    with ThreadPoolExecutor() as pool:
        try:
            client = Client()
            [token] = client.ask("NEW", "OK")
            for name in zips:
                with open(f"comic/{name}", "wb") as file:
                    file.truncate(10**9)

            slow = pool.submit(paths_listed, client, token)
            time.sleep(0.3)
            put_link()
            assert slow.result() - strips == zips, slow.result()

            for name in zips:
                os.remove(f"comic/{name}")
            swapping = pool.submit(swap_until, is_done)
            for _ in range(2_000):
                paths = paths_listed(client, token)
                assert paths <= strips, paths
        finally:
            is_done.set()
            server.kill()
    swapping.result()


if __name__ == "__main__":
    main()
