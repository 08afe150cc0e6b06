#!/usr/bin/env python3
# Packs and unpacks a grid of 5,424 by 5,424 whose gaps are marked by a fill. Its last rows would be
# rounded to that fill.
import os
import subprocess

PROGRAM = os.environ["PROGRAM"]
SIDE = 5424


def row(wind, gap):
    return " ".join(gap if x % 20 == 0 else wind for x in range(SIDE)) + "\n"


def lines(north, south, gap):
    return [f"wind {SIDE} {SIDE} 0\n"] + [row(north, gap)] * 5000 + [row(south, gap)] * (SIDE - 5000)


with open("grid", "w") as file:
    file.writelines(lines("7,21", "7,8", "nan,10"))

pack = [PROGRAM, "pack", "grid", "packed", "-e", "2", "--fill", "10"]
assert f"missing winds: {272 * SIDE}\n" in subprocess.check_output(pack, text=True, timeout=240)
subprocess.check_call([PROGRAM, "unpack", "packed", "unpacked"], timeout=240)
with open("unpacked") as file:
    assert file.readlines() == lines("5,20", "6,9", "10,10")
