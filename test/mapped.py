#!/usr/bin/env python3
# Changes a list through a memory map while the built program, $PROGRAM, watches. Linux reports no
# such write, and only the first one to a page moves the file's times.
import mmap
import os
import subprocess
import time
from pathlib import Path


def expect_output(expected):
    deadline = time.monotonic() + 20
    while Path("out").read_text() != expected:
        assert time.monotonic() < deadline, f"expected:\n{expected}got:\n{Path('out').read_text()}"
        time.sleep(0.05)


group = "a.sym: closed group (2 operations, 0 centering vectors)\n"
slip = "a.sym: 1 problem\n  missing: x,y+1/2,z  # line 2, then line 2\n  fix: delete line 2\n"

os.mkdir("lists")
Path("lists/a.sym").write_text("x,y,z\n-x,y+1/4,-z\n")
watcher = subprocess.Popen(["timeout", "100", os.environ["PROGRAM"], "lists"], stdout=open("out", "w"))
try:
    expect_output(slip)
    with open("lists/a.sym", "r+b") as file, mmap.mmap(file.fileno(), 0) as mapped:
        at = mapped.find(b"4")
        mapped[at] = ord("2")
        expect_output(slip + group)
        mapped[at] = ord("4")
        expect_output(slip + group + slip)
finally:
    watcher.terminate()
    watcher.wait()
