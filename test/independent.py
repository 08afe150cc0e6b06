#!/usr/bin/env python3
# Packs and unpacks fields with the built program, and checks SPEC.md's rules on the two text files.
# The geometry is written from the spec's words, and shares nothing with the program.
import math
import os
import random
import re
import subprocess
from collections import Counter
from fractions import Fraction

PROGRAM = os.environ["PROGRAM"]
OUTCOMES = ["kept exactly", "disturbed", "changed in type", "created", "erased"]


def wind_text(wind, mark):
    return "%.2f,%.2f" % wind if wind else f"{mark},{mark}"


# A gap has to be spelled with `mark`, which is nan or the fill, and a wind mustn't have it.
def read_wind(pair, mark):
    parts = pair.split(",")
    if parts == [mark, mark]:
        return None
    assert mark not in parts, pair
    return tuple(int(part.replace(".", "")) for part in parts)


def write_grid(path, width, height, wind_at, mark="nan"):
    with open(path, "w") as file:
        file.write(f"wind {width} {height} 2\n")
        for y in range(height):
            file.write(" ".join(wind_text(wind_at(x, y), mark) for x in range(width)) + "\n")


def read_grid(path, mark="nan"):
    with open(path) as file:
        lines = file.read().splitlines()[1:]
    return [[read_wind(pair, mark) for pair in line.split()] for line in lines]


def edge_is_calm(a, b):
    return a[0] * b[1] == a[1] * b[0] and a[0] * b[0] + a[1] * b[1] <= 0


def slopes(corner, along_row, along_column):
    a, c = along_row[0] - corner[0], along_row[1] - corner[1]
    b, d = along_column[0] - corner[0], along_column[1] - corner[1]
    return a, b, c, d


# Solves corner + s * (along_row - corner) + t * (along_column - corner) = 0.
def solve(corner, along_row, along_column):
    a, b, c, d = slopes(corner, along_row, along_column)
    s = Fraction(b * corner[1] - d * corner[0], a * d - b * c)
    t = Fraction(c * corner[0] - a * corner[1], a * d - b * c)
    return s, t


# `turn` is 1 if the row and the column run east and north, and -1 if they run west and south.
def calm_point(corner, along_row, along_column, turn):
    a, b, c, d = slopes(corner, along_row, along_column)
    determinant = a * d - b * c
    if determinant == 0:
        edges = [(corner, along_row), (corner, along_column), (along_row, along_column)]
        return "flat calm" if any(edge_is_calm(*edge) for edge in edges) else None

    s, t = solve(corner, along_row, along_column)
    if s < 0 or t < 0 or s + t > 1:
        return None
    if determinant < 0:
        return "saddle"

    trace = turn * (a + d)
    if (a - d) ** 2 + 4 * b * c >= 0:
        return "sink" if trace < 0 else "source"
    way = "counterclockwise" if turn * c > 0 else "clockwise"
    return way + (" inflow" if trace < 0 else " outflow" if trace > 0 else " ring")


def calm_points(rows):
    found = {}
    for y, (north, south) in enumerate(zip(rows, rows[1:])):
        for x in range(len(north) - 1):
            upper = (north[x + 1], north[x], south[x + 1], -1)
            lower = (south[x], south[x + 1], north[x], 1)
            for half, triangle in (("upper", upper), ("lower", lower)):
                if None not in triangle and (kind := calm_point(*triangle)):
                    found[x, y, half] = (kind, triangle)
    return found


# Each triangle's corners as a column and a row, counterclockwise with north at the top.
def triangles(width, height):
    for y in range(height - 1):
        for x in range(width - 1):
            yield (x, y), (x + 1, y + 1), (x + 1, y)
            yield (x, y), (x, y + 1), (x + 1, y + 1)


# Returns each hole's places and its rim's sides, which have the hole on their left.
def find_holes(rows):
    gaps = [(x, y) for y, row in enumerate(rows) for x, wind in enumerate(row) if not wind]
    hole_of, rims = {gap: {gap} for gap in gaps}, {gap: [] for gap in gaps}
    for a, b, c in triangles(len(rows[0]), len(rows)) if gaps else []:
        for gap, start, end in ((a, b, c), (b, c, a), (c, a, b)):
            if gap in hole_of and start not in hole_of and end not in hole_of:
                rims[gap].append((start, end))
            if gap in hole_of and start in hole_of and hole_of[gap] is not hole_of[start]:
                small, large = sorted((hole_of[gap], hole_of[start]), key=len)
                large |= small
                hole_of.update(dict.fromkeys(small, large))

    holes = {id(hole_of[gap]): hole_of[gap] for gap in gaps}.values()
    return [(places, [side for gap in places for side in rims[gap]]) for places in holes]


# The holes that hide a center, by their place in reading order and their line's name. Each has its
# reading and the winds on its rim. The turns are found by adding up angles.
def hidden_centers(rows):
    found = {}
    for number, (places, rim) in enumerate(find_holes(rows)):
        xs, ys = zip(*places)
        if min(xs) == 0 or min(ys) == 0 or max(xs) == len(rows[0]) - 1 or max(ys) == len(rows) - 1:
            continue

        key = number, f"hole {min(xs)},{min(ys)} to {max(xs)},{max(ys)}"
        sides = [tuple(rows[y][x] for x, y in side) for side in sorted(rim)]
        angle = sum(math.atan2(a * d - b * c, a * c + b * d) for (a, b), (c, d) in sides)
        if any(edge_is_calm(*side) for side in sides):
            found[key] = ("borderline", sides)
        elif index := round(angle / math.tau):
            found[key] = (f"index {index}", sides)
    return found


# Checks one side of a line in the report. `center` is none if the triangle has no calm point.
def check_description(text, x, y, center):
    kind, triangle = center or ("nothing", None)
    if kind in ("nothing", "flat calm"):
        assert text == kind, text
        return

    s, t = solve(*triangle[:3])
    column, row = (x + s, y + 1 - t) if triangle[3] == 1 else (x + 1 - s, y + t)
    mark = " (borderline)" if s == 0 or t == 0 or s + t == 1 else ""
    found = re.fullmatch(r"(.*) at (\d+\.\d{3}),(\d+\.\d{3})(.*)", text)
    assert found and (found[1], found[4]) == (kind, mark), text

    # A place is rounded to three decimals, and a tie may go either way.
    for printed, exact in ((found[2], column), (found[3], row)):
        assert abs(Fraction(printed) - exact) <= Fraction(1, 2000), text


def outcome(old, new):
    if not old or not new:
        return "erased" if old else "created"
    if old[0] != new[0]:
        return "changed in type"
    return "kept exactly" if old == new else "disturbed"


# Checks each center's line and all of the totals. Returns the count of each outcome for the
# triangles, and for the holes.
def check_report(report, before, after, hidden_before, hidden_after):
    keys = sorted({*before, *after}, key=lambda key: (key[1], key[0], key[2] == "lower"))
    outcomes = {key: outcome(before.get(key), after.get(key)) for key in keys}
    listed = [k for k in keys if outcomes[k] != "kept exactly" or before[k][0] != "flat calm"]
    lines = [line for line in report if line.startswith("cell ")]
    assert len(lines) == len(listed)
    for line, key in zip(lines, listed):
        x, y, half = key
        name, old, new = re.split(": | -> ", line)
        assert name == f"cell {x},{y} {half}", line
        check_description(old, x, y, before.get(key))
        check_description(new, x, y, after.get(key))

    old, new = (Counter(kind for kind, _ in centers.values()) for centers in (before, after))
    for kind in old + new:
        assert f"{kind:24} {old[kind]:9} {new[kind]:9}" in report, kind
    assert f"{'any calm point':24} {len(before):9} {len(after):9}" in report

    hole_lines, hole_counts = [], Counter()
    for key in sorted({*hidden_before, *hidden_after}):
        old, new = hidden_before.get(key), hidden_after.get(key)
        hole_lines.append(f"{key[1]}: " + " -> ".join(h[0] if h else "nothing" for h in (old, new)))
        hole_counts[outcome(old, new)] += 1
    assert report[len(lines):len(lines) + len(hole_lines)] == hole_lines
    assert sum(line.startswith("hole ") for line in report) == len(hole_lines)

    counts = Counter(outcomes.values())
    assert ", ".join(f"{counts[title] + hole_counts[title]} {title}" for title in OUTCOMES) in report
    return counts, hole_counts


def check(name, width, height, wind_at, limits, fill=None):
    mark, options = (fill, ["--fill", fill]) if fill else ("nan", [])
    write_grid("grid", width, height, wind_at, mark)
    before = read_grid("grid", mark)
    centers = calm_points(before)
    assert centers, f"{name} has no centers to keep"
    hidden = hidden_centers(before)
    missing = sum(row.count(None) for row in before)
    assert hidden or not missing, f"{name} has no hidden centers to keep"

    for limit in limits:
        pack = [PROGRAM, "pack", "grid", "packed", "--max-error", limit, *options]
        report = subprocess.check_output(pack, text=True).splitlines()
        subprocess.check_call([PROGRAM, "unpack", "packed", "unpacked"])
        after = read_grid("unpacked", mark)
        case = f"{name} at {limit}"

        assert [len(row) for row in after] == [width] * height, case
        assert calm_points(after) == centers, case
        assert [[not w for w in row] for row in after] == [[not w for w in row] for row in before]
        assert hidden_centers(after) == hidden, case
        error = max(
            max(abs(old[0] - new[0]), abs(old[1] - new[1]))
            for rows in zip(before, after)
            for old, new in zip(*rows)
            if old
        )
        assert 0 < error <= Fraction(limit) * 100, case

        assert f"largest error: {error / 100:.2f}" in report, case
        assert (report[-3] == f"missing winds: {missing}") == (missing > 0), case
        check_report(report, centers, centers, hidden, hidden)
        compare = [PROGRAM, "compare", "grid", "unpacked", *options]
        assert subprocess.check_output(compare, text=True).splitlines() == report[:-1], case


# Compares a grid with a copy in which every fifth wind is another, as a careless coder might give.
# Returns the counts of the outcomes.
def check_spoiled(width, height, wind_at):
    write_grid("grid", width, height, wind_at)
    before = read_grid("grid")

    def spoiled_at(x, y):
        if before[y][x] and (x + 2 * y) % 5 == 0:
            return wind_at(x, y)
        return before[y][x] and tuple(n / 100 for n in before[y][x])

    write_grid("spoiled", width, height, spoiled_at)
    result = subprocess.run([PROGRAM, "compare", "grid", "spoiled"], capture_output=True, text=True)
    assert result.returncode == 1
    after = read_grid("spoiled")
    centers = calm_points(before), calm_points(after)
    hidden = hidden_centers(before), hidden_centers(after)
    return check_report(result.stdout.splitlines(), *centers, *hidden)


rng = random.Random(1)


def eddies(x, y):
    u = 3 + 9 * math.sin(x / 23) * math.cos(y / 17) + 2 * math.sin(y / 5) + rng.gauss(0, 0.1)
    v = 8 * math.cos(x / 19) * math.sin(y / 29) + 2 * math.sin(x / 7) + rng.gauss(0, 0.1)
    return u, v


def with_calm_land(x, y):
    return (0, 0) if math.hypot(x - 30, y - 30) < 12 else eddies(x, y)


def light_and_variable(_x, _y):
    return rng.randint(-3, 6) / 100, rng.randint(-3, 6) / 100


def centered_on_a_grid_point(x, y):
    return (y - 20) / 4, (x - 20) / 4


def strongest(_x, _y):
    return rng.uniform(-9_999_999, 9_999_999), rng.uniform(-3_000_000, 9_999_999)


# A place is missing or not however often it's asked for.
def with_gaps(wind_at, share):
    return lambda x, y: None if random.Random(f"{x},{y}").random() < share else wind_at(x, y)


def gusts(_x, _y):
    return rng.randint(-30, 60) / 100, rng.randint(-40, 40) / 100


def gusts_without(fill):
    def wind_at(x, y):
        wind = gusts(x, y)
        return None if float(fill) in wind else wind

    return wind_at


# The first is large enough for several stretches and two bands.
check("eddies", 520, 520, eddies, ["0.5"])
check("calm land", 90, 70, with_calm_land, ["0.019", "1", "50"])
check("light and variable", 60, 60, light_and_variable, ["0.01", "0.04", "1"])
check("centered", 41, 41, centered_on_a_grid_point, ["0.2", "3"])
check("strongest", 40, 40, strongest, ["1000", "9999999.99"])
check("eddies with gaps", 300, 300, with_gaps(eddies, 0.3), ["0.5"])
for share in (0.05, 0.25, 0.45):
    check("gusts with gaps", 60, 60, with_gaps(gusts, share), ["0.03", "0.2", "1"])
check("light with gaps", 60, 60, with_gaps(light_and_variable, 0.2), ["0.01", "0.04"])
check("strongest with gaps", 40, 40, with_gaps(strongest, 0.2), ["1000", "9999999.99"])

counts, _ = check_spoiled(50, 150, light_and_variable)
assert all(counts[title] > 0 for title in OUTCOMES)
for share in (0.2, 0.4):
    _, counts = check_spoiled(100, 150, with_gaps(light_and_variable, share))
    assert all(counts[title] > 0 for title in OUTCOMES)

# The first three of these fills are far from the winds. The rest are on a step that they're rounded to.
for fill in ("-9999.00", "10000000.00", "-999999999.99", "0.00", "0.41", "-0.07"):
    check(f"fill {fill}", 60, 60, with_gaps(gusts_without(fill), 0.1), ["0.03", "0.2", "1"], fill)
