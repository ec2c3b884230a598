#!/usr/bin/env python3
"""Checks what takes real sockets and processes: a half-closed connection, and the exit codes."""
import socket, subprocess, sys

sys.dont_write_bytecode = True
from harness import HOST, PORT, PROGRAM, connect, publish, sha256, start_server


def piece(contents):
    return f"PIECE {len(contents)} {sha256(contents)}\n".encode() + contents


def check_requests_sent_at_once(token):
    """They're all answered in order, even though the client has closed its sending side."""
    version = sha256(b"strip")
    listing = f"file 5 {version} a.png\n".encode()
    with socket.create_connection((HOST, PORT), timeout=120) as connection:
        connection.sendall(f"OPEN {token}\r\nLIST 0\r\nREAD {version} 2 a.png\r\nLIST 79\r\n".encode())
        connection.shutdown(socket.SHUT_WR)
        replies = connection.makefile("rb").read()
    assert replies == f"OK 78 {sha256(listing)}\n".encode() + piece(listing) + piece(b"rip") + b"ERR bad\n", replies


def exit_code_with(*options):
    command = [PROGRAM, "--listen", f"{HOST}:{PORT + 1}", *options]
    return subprocess.run(command, capture_output=True, timeout=120).returncode


def check_servers_that_cannot_start(token):
    assert exit_code_with("--collection", "comic", "--data", "data") == 3
    assert [line.path for line in connect().open(token)] == ["a.png"]
    assert exit_code_with("--collection", "comic") == 2
    assert exit_code_with("--collection", "gone", "--data", "other-data") == 1


def main():
    publish({"a.png": b"strip"})
    server = start_server()
    try:
        token = connect().new_reader()
        check_requests_sent_at_once(token)
        check_servers_that_cannot_start(token)
    finally:
        server.kill()


if __name__ == "__main__":
    main()
