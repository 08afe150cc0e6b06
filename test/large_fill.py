#!/usr/bin/env python3
# Packs and unpacks a grid of 5,424 by 5,424 whose gaps are marked by a fill. Its last rows would be
# rounded to that fill. Then it does the same for the longest fill, whose text goes by pipes.
import os
import subprocess

PROGRAM = os.environ["PROGRAM"]
SIDE = 5424


def row(wind, gap):
    return " ".join(gap if x % 20 == 0 else wind for x in range(SIDE)) + "\n"


def lines(north, south, gap):
    return [f"wind {SIDE} {SIDE} 0\n"] + [row(north, gap)] * 5000 + [row(south, gap)] * (SIDE - 5000)


with open("grid", "w") as file:
    file.writelines(lines("7,21", "7,8", "nan,10"))

pack = [PROGRAM, "pack", "grid", "packed", "-e", "2", "--fill", "10"]
assert f"missing winds: {272 * SIDE}\n" in subprocess.check_output(pack, text=True, timeout=240)
subprocess.check_call([PROGRAM, "unpack", "packed", "unpacked"], timeout=240)
with open("unpacked") as file:
    assert file.readlines() == lines("5,20", "6,9", "10,10")

LONG = "-999999999.999999999"
long_row = row("0.000000007,-0.000000008", f"{LONG},{LONG}").encode()
header = f"wind {SIDE} {SIDE} 9\n".encode()
pack = [PROGRAM, "pack", "/dev/stdin", "packed", "-e", "0", "--fill", LONG]
report = subprocess.check_output(pack, input=header + long_row * SIDE, timeout=240)
assert b"missing winds: %d\n" % (272 * SIDE) in report
with subprocess.Popen([PROGRAM, "unpack", "packed", "/dev/stdout"], stdout=subprocess.PIPE) as unpack:
    assert unpack.stdout.readline() == header
    assert [line == long_row for line in unpack.stdout] == [True] * SIDE
assert unpack.returncode == 0
