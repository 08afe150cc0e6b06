#!/usr/bin/env python3
# Packs grids of 5,424 by 5,424 with one mazelike hole, and with over a million small ones. Each
# packs in a few seconds. A search that recursed, or walked the grid once for each hole, would fail.
import os
import subprocess

PROGRAM = os.environ["PROGRAM"]
SIDE = 5424
INNER = SIDE - 2


# The wind blows around the grid's middle, in four steady quarters. `gaps_in` gives a row's pattern.
def write_grid(gaps_in):
    lines = {}
    with open("grid", "w") as file:
        file.write(f"wind {SIDE} {SIDE} 0\n")
        for y in range(SIDE):
            key = pattern, u = gaps_in(y), -7 if y < SIDE // 2 else 7
            if key not in lines:
                winds = (f"{u},{-9 if x < SIDE // 2 else 8}" for x in range(SIDE))
                lines[key] = " ".join("nan,nan" if c == "#" else w for c, w in zip(pattern, winds))
            file.write(lines[key] + "\n")


def check(gaps_in, hole_line):
    write_grid(gaps_in)
    pack = [PROGRAM, "pack", "grid", "packed", "-e", "2"]
    report = subprocess.check_output(pack, text=True, timeout=240).splitlines()
    assert report[:2] == [hole_line, ""], report[:5]
    assert f"missing winds: {sum(gaps_in(y).count('#') for y in range(SIDE))}" in report


# One passage, which runs up and down every other column.
def maze(y):
    inner = {0: ".", 1: "###.", INNER: "#.##", SIDE - 1: "."}.get(y, "#.")
    return "." + (inner * SIDE)[:INNER] + "."


def dots(y):
    return "..." + "#..." * (SIDE // 4 - 1) + "." if y % 4 == 3 and y < SIDE - 1 else "." * SIDE


check(maze, f"hole 1,1 to {INNER},{INNER}: index 1 -> index 1")
check(dots, "hole 2711,2711 to 2711,2711: index 1 -> index 1")
