#!/usr/bin/env python3
"""Checks that $PROGRAM brings 5,000 patches on a million cells down to 40 corners in 10 seconds.

It counts processor time, so other work on the machine doesn't matter.
"""
import json
import math
import random

from helpers import timed_run, write_grid

SIDE, PATCHES = 1000, 5000
PLACE = "120", "14", "0.001"
rng = random.Random(1)


def counts(is_raining, *options):
    """Each patch is a cell and some of its neighbours, in a block of four by four to itself."""
    blocks = [(x, y) for x in range(1, SIDE, 4) for y in range(1, SIDE, 4) if is_raining(x, y)]
    marked = set()
    for x, y in rng.sample(blocks, PATCHES):
        marked.add((x, y))
        marked.update((x + rng.randint(-1, 1), y + rng.randint(-1, 1)) for _ in range(5))

    write_grid("marks", SIDE, SIDE, PLACE, lambda x, y: int((x, y) in marked))
    output, seconds = timed_run("--total", 40, *options)
    assert seconds < 10, options
    advisory = json.loads(output)
    assert sum(feature["properties"]["corners"] for feature in advisory["features"]) <= 40
    return advisory["old"]["needlessly_warned"], advisory["new"]["needlessly_warned"]


write_grid("people", SIDE, SIDE, PLACE, lambda x, y: rng.randrange(40))

old, new = counts(lambda x, y: True, "--corners", "40")
assert new <= old, (old, new)

old, new = counts(lambda x, y: abs(y - 500 - 300 * math.sin(x / 90)) < 90, "--corners", "20")
assert new < old / 2, (old, new)

old, new = counts(lambda x, y: 4 < x < 990 and 4 < y < 990, "--corners", "40", "--decimals", "4")
assert new <= old, (old, new)

STORMS = [(150, 150), (800, 200), (500, 550), (150, 850), (850, 800)]
old, new = counts(lambda *at: any(math.dist(at, eye) < 100 for eye in STORMS), "--corners", "12")
assert new < old / 3, (old, new)
