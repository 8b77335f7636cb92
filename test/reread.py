#!/usr/bin/env python3
# Does things to real lists that Linux doesn't report, while the built program, $PROGRAM, watches.
import fcntl
import mmap
import os
import resource
import signal
import subprocess
import tempfile
import time
from contextlib import contextmanager
from pathlib import Path

GROUP = "a.sym: closed group (2 operations, 0 centering vectors)\n"


# Starts a watcher on a new folder that has just a.sym.
@contextmanager
def watching(contents):
    os.chdir(tempfile.mkdtemp(dir="."))
    os.mkdir("lists")
    Path("lists/a.sym").write_text(contents)
    watcher = subprocess.Popen(
        [os.environ["PROGRAM"], "lists"],
        stdout=open("out", "w"),
        env={**os.environ, "STET_MEMORY": "64M"},
    )
    try:
        yield watcher
    finally:
        watcher.kill()
        watcher.wait()


def expect_output(expected):
    deadline = time.monotonic() + 20
    while Path("out").read_text() != expected:
        assert time.monotonic() < deadline, f"expected:\n{expected}got:\n{Path('out').read_text()}"
        time.sleep(0.05)


def descriptors_of(process):
    time.sleep(0.05)
    return {int(name) for name in os.listdir(f"/proc/{process.pid}/fd")}


# Changes a byte through a memory map, and then changes it back. Only the first write to a page
# moves the file's times.
def change_and_undo(contents, old, new, report, changed_report):
    with watching(contents):
        expect_output(report)
        with open("lists/a.sym", "r+b") as file, mmap.mmap(file.fileno(), 0) as mapped:
            at = contents.index(old)
            mapped[at] = ord(new)
            expect_output(report + changed_report)
            mapped[at] = ord(old)
            expect_output(report + changed_report + report)


def a_second_write_through_a_memory_map_is_noticed():
    slip = "a.sym: 1 problem\n  missing: x,y+1/2,z  # line 2, then line 2\n  fix: delete line 2\n"
    change_and_undo("x,y,z\n-x,y+1/4,-z\n", "4", "2", slip, GROUP)


def a_check_that_ran_out_of_memory_is_redone_when_the_bytes_change():
    threefolds = "".join(f"-y+{i}z,x-y,z\n" for i in range(1, 1001))
    bad_line = "a.sym: 1 problem\n  line 1: a translation has to be a whole number of twelfths\n"
    no_memory = "a.sym: 1 problem\n  can't be checked: it needs more memory than there is\n"
    change_and_undo("x,y,z+1/5\n" + threefolds, "5", "1", bad_line, no_memory)


def a_lease_on_an_unchanged_list_holds_up_no_other():
    with watching("x,y,z\n-x,-y,-z\n"):
        expect_output(GROUP)
        signal.signal(signal.SIGIO, signal.SIG_IGN)
        with open("lists/a.sym") as leased:
            try:
                fcntl.fcntl(leased, fcntl.F_SETLEASE, fcntl.F_WRLCK)
            except BlockingIOError:  # The watcher had it open just then.
                time.sleep(0.3)
                fcntl.fcntl(leased, fcntl.F_SETLEASE, fcntl.F_WRLCK)
            time.sleep(2)
            Path("lists/b.sym").write_text("x,y,z\n-x,-y,-z\n")
            expect_output(GROUP + GROUP.replace("a.sym", "b.sym"))


def a_list_saved_while_descriptors_are_short_is_read_later():
    identity = "a.sym: closed group (1 operation, 0 centering vectors)\n"
    too_many = "a.sym: 1 problem\n  can't be read: too many files are open\n"
    missing = "a.sym: 1 problem\n  missing: -x,-y,z  # line 2, then line 2\n  fix: delete line 2\n"
    with watching("x,y,z\n") as watcher:
        expect_output(identity)
        in_use = min((descriptors_of(watcher) for _ in range(5)), key=len)  # Not those of a poll.
        first_free = min(set(range(len(in_use) + 1)) - in_use)
        limits = resource.prlimit(watcher.pid, resource.RLIMIT_NOFILE)

        def leave_spare(count):
            resource.prlimit(watcher.pid, resource.RLIMIT_NOFILE, (first_free + count, limits[1]))

        leave_spare(1)
        with open("lists/a.sym", "a") as file:
            file.write("-y,x,z\n")
        expect_output(identity + too_many)

        # With none to spare, it can't even look at the file. That's still the same failure.
        for count in [0, 1]:
            leave_spare(count)
            time.sleep(1.5)

        resource.prlimit(watcher.pid, resource.RLIMIT_NOFILE, limits)
        expect_output(identity + too_many + missing)


a_second_write_through_a_memory_map_is_noticed()
a_check_that_ran_out_of_memory_is_redone_when_the_bytes_change()
a_lease_on_an_unchanged_list_holds_up_no_other()
a_list_saved_while_descriptors_are_short_is_read_later()
