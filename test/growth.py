#!/usr/bin/env python3
"""Checks that $PROGRAM's time keeps in step with a shore's length, when its shape repeats.

Such a shore has many changes of the same cost. This compares the processor time of two lengths,
so it doesn't depend on the machine's speed.
"""
import os
import random
import resource
import subprocess

COLUMNS, SHORT, SCALE = 8, 5_000, 8


def write_grid(name, rows, value):
    with open(name, "w") as file:
        file.write(f"ncols {COLUMNS}\nnrows {rows}\nxllcorner 0\nyllcorner 0\ncellsize 100\n")
        for y in range(rows):
            file.write(" ".join(str(value(x, y)) for x in range(COLUMNS)) + "\n")


def seconds_used():
    usage = resource.getrusage(resource.RUSAGE_CHILDREN)
    return usage.ru_utime + usage.ru_stime


def seconds_for(rows, shore, people):
    """`shore` has the marked columns of each row, until it repeats."""
    write_grid("marks", rows, lambda x, y: int(x in shore[y % len(shore)]))
    write_grid("people", rows, lambda x, y: people())
    command = [os.environ["PROGRAM"], "marks", "people", "--corners", "20"]
    before = seconds_used()
    subprocess.run(command, check=True, capture_output=True)
    return seconds_used() - before


rng = random.Random(1)
for period in [2, 3, 4, 5, 7]:
    for people in [lambda: 0, lambda: 12.5, lambda: rng.randrange(3)]:
        shore = [range(rng.randint(0, 3), rng.randint(5, COLUMNS)) for _ in range(period)]
        short, long = (seconds_for(rows, shore, people) for rows in [SHORT, SCALE * SHORT])

        # Time that grew with the square of the length would be 64 times as long.
        assert long < 3 * SCALE * short + 0.5, (shore, short, long)
