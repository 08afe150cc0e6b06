#!/usr/bin/env python3
# Sends a geostationary satellite's whole 2 km grid, of 29 million winds, through the built program.
# The text is over 300 MB, so it goes by pipes.
import math
import os
import subprocess

PROGRAM = os.environ["PROGRAM"]
SIDE = 5424
PERIOD = 113  # The rows repeat, so that Python can keep up.


def row_text(y):
    north = 2 * math.pi * y / PERIOD
    winds = (
        (4 + 11 * math.sin(x / 90 + 1) * math.cos(north), 9 * math.cos(x / 70) * math.sin(north + 1))
        for x in range(SIDE)
    )
    return (" ".join("%.2f,%.2f" % wind for wind in winds) + "\n").encode()


def hundredths(line):
    return [int(number) for number in line.replace(b".", b"").replace(b",", b" ").split()]


header = f"wind {SIDE} {SIDE} 2\n".encode()
rows = [row_text(y) for y in range(PERIOD)]
text = header + b"".join(rows[y % PERIOD] for y in range(SIDE))
report = subprocess.check_output([PROGRAM, "pack", "/dev/stdin", "packed", "-e", "0.25"], input=text)
assert b" 0 disturbed, 0 changed in type, 0 created, 0 erased\nlargest error: 0.25\n" in report
assert report.count(b": saddle at ") > 1000
assert 8 * os.path.getsize("packed") < 2 * SIDE * SIDE, "it should take under a bit a component"

lines = subprocess.check_output([PROGRAM, "unpack", "packed", "/dev/stdout"]).splitlines(True)
assert lines[0] == header and len(lines) == SIDE + 1
for y in [*range(0, SIDE, 37), SIDE - 1]:
    before, after = hundredths(rows[y % PERIOD]), hundredths(lines[y + 1])
    assert len(after) == 2 * SIDE
    assert max(abs(old - new) for old, new in zip(before, after)) <= 25
