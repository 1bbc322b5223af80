#!/usr/bin/env python3
"""Runs $PROGRAM on a grid the size of GEOID18's and 300,000 observations, kills the grid module
partway through and again as it reloads, and checks every row against exact fractions."""
import csv
import os
import random
import signal
from fractions import Fraction
from functools import cache

from helpers import Run, command_line, cpu_ticks

ROWS, COLUMNS, OBSERVATIONS = 2041, 4201, 300_000
SOUTH, WEST, NODES_PER_DEGREE = 24, 230, 60
TOLERANCE = 200  # Lengths are in tenths of a millimetre, and angles in billionths of a degree.
DEGREE = 10**9


def node(row, column):
    """Neighbors differ by up to a metre, so a wrong node or weight would show."""
    return (row * 7919 + column * 104729) % 10007 - 300_000


def decimal(units, places=4):
    whole, fraction = divmod(abs(units), 10**places)
    return f"{'-' if units < 0 else ''}{whole}.{fraction:0{places}}"


@cache
def place(index):
    return round(Fraction(index * DEGREE, NODES_PER_DEGREE))


def locate(offset, count):
    """Returns the index of the node before an offset from the first, and how far past it that is."""
    if not 0 <= offset <= place(count - 1):
        return None
    index = min(offset * NODES_PER_DEGREE // DEGREE, count - 2)
    return index, Fraction(offset - place(index), place(index + 1) - place(index))


def expected_row(name, latitude, longitude, height, published):
    given = [name, decimal(latitude, 9), decimal(longitude, 9), decimal(height)]
    north = locate(latitude - SOUTH * DEGREE, ROWS)
    east = locate(longitude + (360 - WEST) * DEGREE, COLUMNS)
    if north is None or east is None:
        return given + ["", "", decimal(published), "", "outside_grid"]

    (row, y), (column, x) = north, east
    along = lambda r: node(r, column) + x * (node(r, column + 1) - node(r, column))
    separation = (along(row) * (1 - y) + along(row + 1) * y + Fraction(1, 2)) // 1
    difference = height - separation - published
    lengths = [separation, height - separation, published, difference]
    status = "exceeds_tolerance" if abs(difference) > TOLERANCE else "ok"
    return given + [decimal(length) for length in lengths] + [status]


def write_inputs(points):
    with open("geoid.asc", "w") as grid:
        print(SOUTH, WEST, "0.16666666666667E-01 " * 2, ROWS, COLUMNS, 1, file=grid)
        for row in range(ROWS):
            print(*["%.4f" % (node(row, column) / 1e4) for column in range(COLUMNS)], file=grid)

    os.mkdir("camp")
    with open("published.csv", "w") as heights, open("camp/all.csv", "w") as observations:
        print("benchmark,height", file=heights)
        print("benchmark,latitude,longitude,ellipsoidal_height", file=observations)
        for name, latitude, longitude, height, published in points:
            print(name, decimal(published), sep=",", file=heights)
            cells = [name, decimal(latitude, 9), decimal(longitude, 9), decimal(height)]
            print(*cells, sep=",", file=observations)


def convert_through_crashes():
    with Run(command_line()) as run:
        run.wait_for(lambda: "watching" in run.log())
        after_loading = cpu_ticks(run.module())
        os.kill(run.wait_for_busy_module(after_loading + 3), signal.SIGKILL)

        run.wait_for(lambda: "attempt 1 of 5 was stopped" in run.log())
        os.kill(run.wait_for_busy_module(3), signal.SIGKILL)
        run.wait_for(lambda: ": converted" in run.log())
        assert "attempt 2 of 5 was stopped" in run.log(), run.log()
        assert run.module()  # The conversion needed a new one to finish.

    assert run.log().count(": converted") == 1, run.log()


random.seed(1)
points = [
    (
        f"BM{index}",
        random.randint(23 * DEGREE, 59 * DEGREE),
        random.randint(-131 * DEGREE, -59 * DEGREE),
        1_000_000 + index,
        1_295_000 + index,
    )
    for index in range(OBSERVATIONS)
]
write_inputs(points)
convert_through_crashes()

assert os.listdir("camp/results") == ["all.csv"]
with open("camp/results/all.csv") as results:
    for point, row in zip(points, list(csv.reader(results))[1:], strict=True):
        assert row == expected_row(*point), (row, expected_row(*point))
