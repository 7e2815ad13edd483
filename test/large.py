#!/usr/bin/env python3
"""Runs $PROGRAM on a grid as large as the Philippines at 1 km, and on the widest and the tallest."""
import json
import math
import random

from helpers import run, write_grid

PLACE = "116.9", "4.5", "0.0083333"


def advise(columns, rows, is_marked, limit, *options):
    write_grid("marks", columns, rows, PLACE, lambda x, y: "01"[is_marked(x, y)])
    write_grid("people", columns, rows, PLACE, lambda x, y: "12.5")
    advisory = json.loads(run("--corners", limit, *options))
    return advisory["old"]["needlessly_warned"], advisory["new"].get("needlessly_warned")


rng = random.Random(1)


def is_on_ragged_bay_shore(x, y):
    return abs(math.hypot(x - 100, y - 1000) - 800) < 90 + 40 * rng.random()


old, new = advise(1200, 2000, is_on_ragged_bay_shore, 20)
assert new < old / 4, (old, new)


def is_on_ragged_island_shore(x, y):
    return abs(math.hypot(x - 600, (y - 1000) * 0.6) - 500) < 50 + 20 * rng.random()


old, new = advise(1200, 2000, is_on_ragged_island_shore, 20)
assert new < old / 4, (old, new)


def is_on_broken_shore(x, y):
    return y % 300 > 20 and is_on_ragged_bay_shore(x, y)


old, new = advise(1200, 2000, is_on_broken_shore, 20, "--total", "20")
assert new < old / 4, (old, new)

# The cells are 0.0083333 wide, so at 2 decimals the corners move by over a cell.
for decimals in ["2", "8"]:
    old, new = advise(1200, 2000, is_on_ragged_island_shore, 20, "--decimals", decimals)
    assert new < old / 4, (old, new)

# 10,000 small rings, each of which is cut, and then one ring as long as a grid can be.
RING = ["###.", "#.#.", "###.", "...."]
assert advise(400, 400, lambda x, y: RING[y % 4][x % 4] == "#", 6) == (125_000, 0)
assert advise(1_000_000, 3, lambda x, y: y != 1 or x in (0, 999_999), 6) == (12_499_975, 0)

# Two rows along the whole length, with a bay of two more between the ends.
assert advise(1_000_000, 4, lambda x, y: y < 2 or x in (0, 999_999), 8) == (24_999_950, 0)
assert advise(4, 1_000_000, lambda x, y: x < 2 or y in (0, 999_999), 8) == (24_999_950, 0)

# This grid spans far more short coordinates than a corner can have.
old, new = advise(1_000_000, 4, lambda x, y: 0 < x < 999_999 and 0 < y < 3, 8, "--decimals", "6")
assert old == new == 0

# So does this one, which is cropped to its marks, and whose old polygon has a very sharp corner.
old, new = advise(1_000_000, 4, lambda x, y: x <= 250_000 * (y + 1), 20, "--decimals", "8")
assert new == 0 and old < 1.1 * 4_687_500, (old, new)

# A straight shore with a notch in every other row. It takes seconds.
old, new = advise(4, 300_000, lambda x, y: x < 2 + y % 2, 20)
assert new <= old == 1_875_000, (old, new)

# This needs corners far beyond the grid, where only the old outline may go.
old, new = advise(1_000_000, 4, lambda x, y: x <= 250_000 * (y + 1), 3)
assert old > 0 and new is None
