#!/usr/bin/env python3
# Times the built program, $PROGRAM, on supercells that list every operation and centering lines too.
import os
import subprocess
from itertools import permutations, product
from pathlib import Path


# Translations are in twelfths.
def grid(step):
    return list(product(range(0, 12, step), repeat=3))


def cubic_operations(shifts):
    return [
        ",".join(f"{sign}{axis}+{n}/12" for sign, axis, n in zip(signs, axes, shift))
        for shift, axes, signs in product(shifts, permutations("xyz"), product("+-", repeat=3))
    ]


def centering_lines(vectors):
    return [f"centering {x}/12,{y}/12,{z}/12" for x, y, z in vectors if (x, y, z) != (0, 0, 0)]


# Returns the report's lines, and the processor time that it took, which other work hardly changes.
def check(lines):
    Path("lists/a.sym").write_text("\n".join(lines))
    before = os.times().children_user
    command = [os.environ["PROGRAM"], "--once", "lists"]
    done = subprocess.run(command, capture_output=True, text=True, timeout=100)
    assert done.returncode == 1, done
    return done.stdout.splitlines(), os.times().children_user - before


# That's the time for the same operations with one left out, and no centering lines.
def time_allowed(operations):
    return check(operations[:-1])[1]


os.mkdir("lists")

# Fm-3m in a 3x3x3 supercell, and Pm-3m in a 6x6x6 one.
for shifts in [[shift for shift in grid(2) if sum(shift) % 4 == 0], grid(2)]:
    operations = cubic_operations(shifts)
    report, seconds = check(operations + centering_lines(shifts))
    assert report[0] == "a.sym: 48 problems"
    assert [line.count("line ") for line in report[1:]] == [len(shifts)] * 48
    assert all(line.startswith("  duplicates: ") for line in report[1:])
    allowed = time_allowed(operations)
    assert seconds <= allowed, f"{len(operations)} operations took {seconds:.1f} s, not {allowed:.1f}"
