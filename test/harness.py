"""What the scripts in this folder share. The test runner sets PROGRAM and PORT."""
import os, subprocess, sys, unicodedata
from dataclasses import dataclass
from pathlib import Path
from urllib.parse import quote

PROJECT = Path(__file__).resolve().parent.parent
sys.path.append(str(PROJECT / "examples"))
from client import Client, sha256

PROGRAM, HOST, PORT = os.environ["PROGRAM"], "127.0.0.1", int(os.environ["PORT"])


def publish(files):
    for path, contents in files.items():
        file = Path("comic", path)
        if not file.exists() or file.read_bytes() != contents:
            file.parent.mkdir(parents=True, exist_ok=True)
            file.write_bytes(contents)


def start_server():
    command = [PROGRAM, "--listen", f"{HOST}:{PORT}", "--collection", "comic", "--data", "data"]
    server = subprocess.Popen(command, stdout=subprocess.PIPE)
    assert server.stdout.readline().startswith(b"listening")
    return server


def connect():
    return Client(HOST, PORT)


@dataclass
class Device:
    ignores_case: bool = False
    is_ascii: bool = False
    forbidden: str = ""
    max_name: int = 255
    max_path: int = 4095
    max_file: int = 1 << 40

    def limits(self):
        flags = "ignore-case " * self.ignores_case + "ascii " * self.is_ascii
        return (f"{flags}forbid={quote(self.forbidden)} max-name={self.max_name} "
                f"max-path={self.max_path} max-file={self.max_file}")

    def key(self, path):
        return unicodedata.normalize("NFD", path.casefold() if self.ignores_case else path)


def download(device, token):
    """Returns the contents of each file on the device, having checked that they all fit."""
    client = connect()
    saved, folders, keys = {}, {""}, set()
    for line in client.open(token):
        path = line.path
        if line.is_folder:
            folders.add(path)
        else:
            saved[path] = client.read(line)
            assert len(saved[path]) == line.size <= device.max_file
            assert sha256(saved[path]) == line.hash or path.rpartition(".")[2].isdigit()
        folder, _, name = path.rpartition("/")
        assert folder in folders and device.key(path) not in keys, path
        keys.add(device.key(path))
        assert len(name.encode()) <= device.max_name and len(path.encode()) <= device.max_path, path
        assert not set(name) & set(device.forbidden) and (name.isascii() or not device.is_ascii), path
    return saved
