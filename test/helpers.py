"""What the scripts in this folder share. It has no #! line, so it isn't run as a test."""
import os
import resource
import subprocess


def write_grid(name, columns, rows, place, value):
    """Writes an ESRI ASCII grid. `place` has its west side, its south side and its cell size.

    `value(x, y)` is called for each cell in the file's order, so y counts from the north.
    """
    west, south, cell = place
    with open(name, "w") as file:
        file.write(f"ncols {columns}\nnrows {rows}\n")
        file.write(f"xllcorner {west}\nyllcorner {south}\ncellsize {cell}\n")
        for y in range(rows):
            file.write(" ".join([str(value(x, y)) for x in range(columns)]) + "\n")


def run(*options):
    """Returns what $PROGRAM prints for the grids named marks and people. It has to succeed."""
    command = [os.environ["PROGRAM"], "marks", "people", *map(str, options)]
    result = subprocess.run(command, capture_output=True, timeout=120)
    assert result.returncode == 0, (options, result.stderr)
    return result.stdout


def timed_run(*options):
    """Also returns the seconds of processor time, so other work on the machine doesn't count."""
    before = seconds_used()
    output = run(*options)
    return output, seconds_used() - before


def seconds_used():
    usage = resource.getrusage(resource.RUSAGE_CHILDREN)
    return usage.ru_utime + usage.ru_stime
