#!/usr/bin/env python3
"""Runs the example in README.md, on a free port, and checks that it prints what's shown there."""
import contextlib, os, re, signal, subprocess, sys
from pathlib import Path

sys.dont_write_bytecode = True
from harness import PORT, PROGRAM, PROJECT


def block_in_readme(language):
    [block] = re.findall(rf"^```{language}\n(.*?)^```$", (PROJECT / "README.md").read_text("utf-8"), re.M | re.S)
    return block


def main():
    os.mkdir("tmp")
    os.symlink(PROGRAM, "tmp/main")
    os.symlink(PROJECT / "examples", "examples")
    commands = block_in_readme("sh").replace(":9000", f":{PORT}")
    shell = subprocess.Popen(["sh", "-ec", commands], stdout=subprocess.PIPE, text=True, start_new_session=True)
    try:
        printed, _ = shell.communicate(timeout=120)
    finally:
        with contextlib.suppress(ProcessLookupError):
            os.killpg(shell.pid, signal.SIGKILL)

    assert shell.returncode == 0 and printed == block_in_readme("text"), printed
    parts = [Path("tmp/example/device", name).read_bytes() for name in ["poster.png.001", "poster.png.002"]]
    assert b"".join(parts) == Path("tmp/example/comic/poster.png").read_bytes()


if __name__ == "__main__":
    main()
