#!/usr/bin/env python3
"""Checks that a stranger can't make OPEN slow by their choice of limits, in any alphabet.

It leaves out max-file, which adds names, and so is bounded by the quotas.
"""
import itertools, sys, time

sys.dont_write_bytecode = True
from harness import connect, publish, start_server

MAX_SLOWDOWN = 8  # against a device with no limits
TITLES = ["The One Where Nothing Happens, at Length", "Ежедневный комикс про кота и его друзей", "猫の日" * 13]


def characters(first, count):
    return "".join(chr(first + n) for n in range(count))


# Each nearly fills a request.
FORBIDDEN = ["~" * 8_000, "é" + "~" * 8_000, "ё" * 4_000, characters(0x4E00, 2_700), characters(0x1F000, 2_000)]
OTHER_LIMITS = ["", "ignore-case max-name=12", "ascii max-path=12"]


def opens_quickly(limits):
    # The machine's load varies, so each try is compared with a plain OPEN just after it.
    return any(time_to_open(limits) <= MAX_SLOWDOWN * time_to_open("") for _ in range(3))


def time_to_open(limits):
    client = connect()
    token = client.new_reader(limits)
    start = time.monotonic()
    client.ask(f"OPEN {token}")
    return time.monotonic() - start


def main():
    publish({f"{n // 365}/{TITLES[n % 3]} {n}.png": b"" for n in range(7_305)})
    server = start_server()
    try:
        for forbidden, others in itertools.product(FORBIDDEN, OTHER_LIMITS):
            assert opens_quickly(f"forbid={forbidden} {others}"), f"slow: forbid={forbidden[:3]}… {others}"
    finally:
        server.kill()


if __name__ == "__main__":
    main()
