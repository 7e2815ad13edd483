#!/usr/bin/env python3
"""Checks the rules on the coordinates that $PROGRAM prints, in exact fractions.

This shares nothing with the program, and goes another way: it clips each polygon to each cell.
"""
import json
import math
import random
import re
from fractions import Fraction

from helpers import run, write_grid

COLUMNS, ROWS = 28, 22
PLACE = "120.404166666667", "-0.05", "8.3333333333333e-03"


def edges(ring):
    return list(zip(ring, ring[1:] + ring[:1]))


def turn(a, b, c):
    return (b[0] - a[0]) * (c[1] - a[1]) - (b[1] - a[1]) * (c[0] - a[0])


def is_on(point, a, b):
    return turn(a, b, point) == 0 and min(a, b) <= point <= max(a, b)


def is_simple(ring):
    for a, b in edges(ring):
        if sum(is_on(corner, a, b) for corner in ring) != 2:
            return False
        for c, d in edges(ring):
            if turn(a, b, c) * turn(a, b, d) < 0 and turn(c, d, a) * turn(c, d, b) < 0:
                return False
    return True


def area_in_cell(ring, x, y):
    for start, end in edges([(x, y), (x + 1, y), (x + 1, y + 1), (x, y + 1)]):
        clipped = []
        for a, b in edges(ring):
            here, there = turn(start, end, a), turn(start, end, b)
            if here >= 0:
                clipped.append(a)
            if here * there < 0:
                share = here / (here - there)
                clipped.append((a[0] + share * (b[0] - a[0]), a[1] + share * (b[1] - a[1])))
        ring = clipped
    return sum(turn((0, 0), a, b) for a, b in edges(ring)) / Fraction(2)


def covers(ring, point):
    winding = 0
    for a, b in edges(ring):
        if is_on(point, a, b):
            return True
        winding += a[1] <= point[1] < b[1] and turn(a, b, point) > 0
        winding -= b[1] <= point[1] < a[1] and turn(a, b, point) < 0
    return winding != 0


def overhang(lines, count, start, cell, decimals):
    """How many cells beyond the grid the short coordinates around these columns or rows are."""
    unit = Fraction(1, 10**decimals)
    low = math.floor((start + cell * min(lines)) / unit) * unit
    high = math.ceil((start + cell * (max(lines) + 1)) / unit) * unit
    return max(0, start - low, high - start - cell * count) / cell


def check(seed, limit, level, total=None, polygons=None, decimals=None, place=PLACE):
    """The marks are a ragged ring, whose centre is in the row `level`."""
    rng = random.Random(seed)
    marks = [
        [int(abs(math.hypot(x - 14, y - level) - 10) < 2 + rng.gauss(0, 1)) for x in range(COLUMNS)]
        for y in range(ROWS)
    ]
    if total or polygons:
        marks = [[mark * (x % 7 < 5) for x, mark in enumerate(row)] for row in marks]
    people = [[rng.randrange(500) for _ in range(COLUMNS)] for _ in range(ROWS)]
    write_grid("marks", COLUMNS, ROWS, place, lambda x, y: marks[ROWS - 1 - y][x])
    write_grid("people", COLUMNS, ROWS, place, lambda x, y: people[ROWS - 1 - y][x])
    options = ["--corners", limit]
    for option, value in [("--total", total), ("--polygons", polygons), ("--decimals", decimals)]:
        if value is not None:
            options += [option, value]
    output = run(*options)
    advisory = json.loads(output, parse_float=Fraction)
    for places in re.findall(rb"\.(\d*)", output.partition(b'"features"')[2]):
        assert not places.endswith(b"0") and (decimals is None or len(places) <= decimals), places

    west, south, cell = map(Fraction, place)
    rings = []
    for feature in advisory["features"]:
        [positions] = feature["geometry"]["coordinates"]
        assert positions[0] == positions[-1]
        ring = [((x - west) / cell, (y - south) / cell) for x, y in positions[:-1]]
        assert 3 <= len(ring) <= limit and is_simple(ring), (seed, limit)
        rings.append(ring)

    assert not total or sum(map(len, rings)) <= total, (seed, total)
    assert not polygons or len(rings) <= polygons, (seed, polygons)
    needed = 0
    if decimals is not None:
        xs, ys = zip(*((x, y) for y in range(ROWS) for x in range(COLUMNS) if marks[y][x]))
        sides = [(xs, COLUMNS, west), (ys, ROWS, south)]
        needed = max(overhang(*side, cell, decimals) for side in sides)

    beyond = max(max(-x, -y, x - COLUMNS, y - ROWS) for ring in rings for x, y in ring)
    assert advisory["reaches_beyond_grid"] == (beyond > 0), (seed, decimals)
    if advisory["published"] == "new":
        assert beyond < Fraction(1, 2) if needed else beyond <= 0, (seed, decimals)

    if decimals is not None and limit > 3:
        fault = None if needed < Fraction(1, 2) else "a corner has too many decimals"
        assert advisory["new"].get("failed_check") == fault, (seed, decimals)

    needless = 0
    for y in range(ROWS):
        for x in range(COLUMNS):
            centre = (x + Fraction(1, 2), y + Fraction(1, 2))
            if marks[y][x]:
                assert any(area_in_cell(ring, x, y) == 1 for ring in rings), (seed, limit, x, y)
            elif any(covers(ring, centre) for ring in rings):
                needless += people[y][x]

    assert needless == advisory[advisory["published"]]["needlessly_warned"], (seed, limit)
    assert needless <= advisory["old"]["needlessly_warned"], (seed, limit)
    return advisory


LIMITS = [3, 4, 5, 6, 8, 12, 20, 40]

# The grid's southern edge cuts through the ring of marks, which leaves a bay.
bays = [check(seed, limit, 5) for seed, limit in enumerate(LIMITS)]
assert {advisory["published"] for advisory in bays} == {"old", "new"}

# The whole ring is on the grid, so it has to be cut to keep its interior out.
islands = [check(seed, limit, 11) for seed, limit in enumerate(LIMITS)]
for advisory in islands[-3:]:
    assert advisory["new"]["needlessly_warned"] < advisory["old"]["needlessly_warned"] / 2

# The ring is broken into patches, which have to be joined to fit.
TIGHT = [(3, 4, None), (4, 9, None), (8, None, 1), (12, 20, 2), (20, 20, None), (40, None, 1)]
broken = [check(seed, limit, 11, total, most) for seed, (limit, total, most) in enumerate(TIGHT)]
assert all(advisory["published"] == "new" for advisory in broken[-3:])

# The marks reach the grid's southern edge, which is short from 2 decimals up. Some reach its
# eastern edge too, which is never short.
short = [check(seed, 20, 5, decimals=seed) for seed in range(9)]
assert {advisory["published"] for advisory in short} == {"old", "new"}
assert check(0, 3, 11, decimals=0)["published"] == "old"

# Short coordinates are at the cells' centres, on their sides, or a hair's breadth from those.
for seed, start in enumerate(["-0.005", "0", "1e-20"]):
    for limit, total in [(6, None), (40, None), (20, 20)]:
        check(seed, limit, 9, total, decimals=2, place=(start, start, "0.01"))
