#!/usr/bin/env python3
"""Starts $PROGRAM on grids with values at and around the mark for no data, in drawn places and
spellings. Exact decimals say which grids have to be refused, and at which line."""
import os
import random
import subprocess
from decimal import ROUND_HALF_UP, Decimal

from helpers import command_line

MARK, UNIT = Decimal("-88.8888"), Decimal("0.0001")
ROWS, COLUMNS = 3, 4

# The mark, its neighbors, the halves between them, and values just to each side of those.
VALUES = [-MARK] + [
    MARK + halves * UNIT / 2 + Decimal(nudge)
    for halves in range(-2, 3)
    for nudge in ["-1e-5", "-1e-13", "0", "1e-13", "1e-5"]
]


def spell(value):
    exponent = random.randint(-4, 4)
    digits = f"{abs(value).scaleb(-exponent):.20f}".rstrip("0") + "0" * random.randint(0, 3)
    sign = "-" if value < 0 else random.choice(["", "+"])
    suffixes = [f"e{exponent}", f"E{exponent:+03}"] if exponent else ["", "e0"]
    return sign + "0" * random.randint(0, 2) + digits + random.choice(suffixes)


def write_grid(nodes):
    """Breaks the lines anywhere. Returns the number of each line that has a missing node."""
    text, marked_lines = f"40 254 1 1 {ROWS} {COLUMNS} 1\n", []
    for node in nodes:
        if node.quantize(UNIT, ROUND_HALF_UP) == MARK:
            marked_lines.append(text.count("\n") + 1)
        text += spell(node) + random.choice([" ", " ", "\t", "\n", "\r\n", "\n\n"])

    with open("geoid.asc", "w", newline="") as grid:
        grid.write(text + "\n")
    return marked_lines


def check(nodes):
    marked_lines = write_grid(nodes)
    with subprocess.Popen(command_line(), stderr=subprocess.PIPE, text=True) as program:
        try:
            said = program.stderr.readline()
            if marked_lines:
                assert f"line {marked_lines[0]}: a node has no data" in said, (said, nodes)
                assert program.wait(60) == 1
            else:
                assert said == "watching camp\n", (said, nodes)
        finally:
            program.terminate()


os.mkdir("camp")
with open("published.csv", "w") as published:
    published.write("benchmark,height\nA,1\n")

random.seed(1)
for value in VALUES:
    for others in [0, 0, 1, 2]:
        nodes = [value, *random.sample(VALUES, others)]
        nodes += [Decimal(-16)] * (ROWS * COLUMNS - len(nodes))
        random.shuffle(nodes)
        check(nodes)
