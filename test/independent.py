#!/usr/bin/env python3
# Packs and unpacks fields with the built program, and checks SPEC.md's rules on the two text files.
# The geometry is written from the spec's words, and shares nothing with the program.
import math
import os
import random
import subprocess
from collections import Counter
from fractions import Fraction

PROGRAM = os.environ["PROGRAM"]


def write_grid(path, width, height, wind_at):
    with open(path, "w") as file:
        file.write(f"wind {width} {height} 2\n")
        for y in range(height):
            file.write(" ".join("%.2f,%.2f" % wind_at(x, y) for x in range(width)) + "\n")


def read_grid(path):
    with open(path) as file:
        lines = file.read().replace(".", "").splitlines()[1:]
    return [[tuple(map(int, pair.split(","))) for pair in line.split()] for line in lines]


def edge_is_calm(a, b):
    return a[0] * b[1] == a[1] * b[0] and a[0] * b[0] + a[1] * b[1] <= 0


# Solves corner + s * (along_row - corner) + t * (along_column - corner) = 0. `turn` is 1 if those
# two directions are east and north, and -1 if they're west and south.
def calm_point(corner, along_row, along_column, turn):
    a, c = along_row[0] - corner[0], along_row[1] - corner[1]
    b, d = along_column[0] - corner[0], along_column[1] - corner[1]
    determinant = a * d - b * c
    if determinant == 0:
        edges = [(corner, along_row), (corner, along_column), (along_row, along_column)]
        return "flat calm" if any(edge_is_calm(*edge) for edge in edges) else None

    s = Fraction(b * corner[1] - d * corner[0], determinant)
    t = Fraction(c * corner[0] - a * corner[1], determinant)
    if s < 0 or t < 0 or s + t > 1:
        return None
    if determinant < 0:
        return "saddle"

    trace = turn * (a + d)
    if (a - d) ** 2 + 4 * b * c >= 0:
        return "sink" if trace < 0 else "source"
    way = "counterclockwise" if turn * c > 0 else "clockwise"
    return way + (" inflow" if trace < 0 else " outflow" if trace > 0 else " ring")


def calm_points(rows):
    found = {}
    for y, (north, south) in enumerate(zip(rows, rows[1:])):
        for x in range(len(north) - 1):
            upper = (north[x + 1], north[x], south[x + 1], -1)
            lower = (south[x], south[x + 1], north[x], 1)
            for half, triangle in (("upper", upper), ("lower", lower)):
                if kind := calm_point(*triangle):
                    found[x, y, half] = (kind, triangle)
    return found


def check(name, width, height, wind_at, limits):
    write_grid("grid", width, height, wind_at)
    before = read_grid("grid")
    centers = calm_points(before)
    assert centers, f"{name} has no centers to keep"

    for limit in limits:
        pack = [PROGRAM, "pack", "grid", "packed", "--max-error", limit]
        report = subprocess.check_output(pack, text=True).splitlines()
        subprocess.check_call([PROGRAM, "unpack", "packed", "unpacked"])
        after = read_grid("unpacked")
        case = f"{name} at {limit}"

        assert [len(row) for row in after] == [width] * height, case
        assert calm_points(after) == centers, case
        error = max(
            max(abs(old[0] - new[0]), abs(old[1] - new[1]))
            for rows in zip(before, after)
            for old, new in zip(*rows)
        )
        assert 0 < error <= Fraction(limit) * 100, case

        assert f"largest error: {error / 100:.2f}" in report, case
        listed = [line.split(" at ")[0] for line in report if line.startswith("cell ")]
        assert listed == [
            f"cell {x},{y} {half}: {kind}"
            for (x, y, half), (kind, _) in centers.items()
            if kind != "flat calm"
        ], case
        for kind, count in Counter(kind for kind, _ in centers.values()).items():
            assert f"{kind:24} {count:9} {count:9}" in report, case


rng = random.Random(1)


def eddies(x, y):
    u = 3 + 9 * math.sin(x / 23) * math.cos(y / 17) + 2 * math.sin(y / 5) + rng.gauss(0, 0.1)
    v = 8 * math.cos(x / 19) * math.sin(y / 29) + 2 * math.sin(x / 7) + rng.gauss(0, 0.1)
    return u, v


def with_calm_land(x, y):
    return (0, 0) if math.hypot(x - 30, y - 30) < 12 else eddies(x, y)


def light_and_variable(_x, _y):
    return rng.randint(-3, 6) / 100, rng.randint(-3, 6) / 100


def centered_on_a_grid_point(x, y):
    return (y - 20) / 4, (x - 20) / 4


def strongest(_x, _y):
    return rng.uniform(-9_999_999, 9_999_999), rng.uniform(-3_000_000, 9_999_999)


# The first is large enough for several stretches and two bands.
check("eddies", 520, 520, eddies, ["0.5"])
check("calm land", 90, 70, with_calm_land, ["0.019", "1", "50"])
check("light and variable", 60, 60, light_and_variable, ["0.01", "0.04", "1"])
check("centered", 41, 41, centered_on_a_grid_point, ["0.2", "3"])
check("strongest", 40, 40, strongest, ["1000", "9999999.99"])
