#!/usr/bin/env python3
# Times the built program, $PROGRAM, on supercells that list every operation and centering lines too.
import os
import random
import re
import subprocess
from itertools import product
from pathlib import Path

from cubic import cubic_operations


# Translations are in twelfths.
def grid(step):
    return list(product(range(0, 12, step), repeat=3))


def centering_lines(vectors):
    return [f"centering {x}/12,{y}/12,{z}/12" for x, y, z in vectors if (x, y, z) != (0, 0, 0)]


# Returns the report's lines, and the processor time that it took, which other work hardly changes.
def check(lines):
    Path("lists/a.sym").write_text("\n".join(lines))
    before = os.times().children_user
    command = [os.environ["PROGRAM"], "--once", "lists"]
    done = subprocess.run(command, capture_output=True, text=True, timeout=100)
    assert done.returncode == 1, done
    return done.stdout.splitlines(), os.times().children_user - before


# That's the time for the same operations with one left out, and no centering lines.
def time_allowed(operations):
    return check(operations[:-1])[1]


os.mkdir("lists")

# Fm-3m in a 3x3x3 supercell, and Pm-3m in a 6x6x6 one.
for shifts in [[shift for shift in grid(2) if sum(shift) % 4 == 0], grid(2)]:
    operations = cubic_operations(shifts)
    report, seconds = check(operations + centering_lines(shifts))
    assert report[0] == "a.sym: 48 problems"
    assert [line.count("line ") for line in report[1:]] == [len(shifts)] * 48
    assert all(line.startswith("  duplicates: ") for line in report[1:])
    allowed = time_allowed(operations)
    assert seconds <= allowed, f"{len(operations)} operations took {seconds:.1f} s, not {allowed:.1f}"

# Duplicates never make a list slower, whatever the centering, the order of the lines or the slip.
operations = cubic_operations(grid(3))
allowed = time_allowed(operations)
centerings = {
    "all faces": [vector for vector in grid(6) if sum(vector) % 12 == 0],
    "halves": grid(6),
    "quarters": grid(3),
    "a plane, which the rotations don't suit": [vector for vector in grid(3) if vector[2] == 0],
}
slips = {
    "no slip": operations,
    "a mistyped line": operations[1:] + ["-y+1/3,x,z"],
    "a missing matrix": [line for line in operations if not re.match("-x.*,-y.*,-z", line)],
}
shuffler = random.Random(1)
for (centering, vectors), (slip, listed) in product(centerings.items(), slips.items()):
    lines = listed + centering_lines(vectors)
    shuffler.shuffle(lines)
    _, seconds = check(lines)
    assert seconds <= allowed, f"{centering}, with {slip}, took {seconds:.1f} s, not {allowed:.1f}"
