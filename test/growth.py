#!/usr/bin/env python3
"""Checks that $PROGRAM's time keeps in step with a shore's length, when its shape repeats.

Such a shore has many changes of the same cost. This compares the processor time of two lengths,
so it doesn't depend on the machine's speed.
"""
import random

from helpers import timed_run, write_grid

COLUMNS, SHORT, SCALE = 8, 5_000, 8
PLACE = "0", "0", "100"


def seconds_for(rows, shore, people):
    """`shore` has the marked columns of each row, until it repeats."""
    write_grid("marks", COLUMNS, rows, PLACE, lambda x, y: int(x in shore[y % len(shore)]))
    write_grid("people", COLUMNS, rows, PLACE, lambda x, y: people())
    _, seconds = timed_run("--corners", 20)
    return seconds


rng = random.Random(1)
for period in [2, 3, 4, 5, 7]:
    for people in [lambda: 0, lambda: 12.5, lambda: rng.randrange(3)]:
        shore = [range(rng.randint(0, 3), rng.randint(5, COLUMNS)) for _ in range(period)]
        short, long = (seconds_for(rows, shore, people) for rows in [SHORT, SCALE * SHORT])

        # Time that grew with the square of the length would be 64 times as long.
        assert long < 3 * SCALE * short + 0.5, (shore, short, long)
