#!/usr/bin/env python3
"""Has $PROGRAM report on a million rows, first of one benchmark and then of many, and kills the
grid module partway through each. The answers are known from how the rows are made. The longer
report is then saved with --output, by runs that are cut short and by one that isn't."""
import os
import random
import resource
import signal
from pathlib import Path

from helpers import Run, command_line

ROWS, FILES = 1_000_000, 4


def metres(units):
    return f"{units / 10_000:.4f}"


def write_campaign(folder, rows):
    """Each row is a benchmark and its leveled height, in tenths of a millimetre."""
    os.mkdir(folder)
    random.shuffle(rows)
    for day in range(FILES):
        with open(f"{folder}/day{day}.csv", "w") as file:
            print("benchmark,latitude,longitude,ellipsoidal_height", file=file)
            for index in range(day, len(rows), FILES):
                name, height = rows[index]
                file.write(f"{name},40.{index:09},-106,{metres(height - 160_000)}\n")


def report(folder, published):
    """Returns the report, and how many rows it says are set aside."""
    with open("published.csv", "w") as file:
        print("benchmark,height", *[f"{name},116" for name in published], sep="\n", file=file)

    with Run(command_line("--report", campaign=folder)) as run:
        os.kill(run.wait_for_busy_module(10), signal.SIGKILL)
        assert run.program.wait(240) == 0

    return run.printed(), run.log().count("set aside")


def start_saving(**popen_options):
    command = command_line("--report", "--output", "office/latest.csv", campaign="many")
    return Run(command, **popen_options)


def run_out_of_room():
    resource.setrlimit(resource.RLIMIT_FSIZE, (10_000_000, 10_000_000))


def latest():
    return Path("office/latest.csv").read_bytes().decode()


def is_untouched():
    return os.listdir("office") == ["latest.csv"] and latest() == "yesterday\n"


random.seed(1)
with open("geoid.asc", "w") as grid:
    grid.write("40 254 1 1 2 2 1\n-16 -16\n-16 -16\n")

# Each stray has a height of its own, so each takes a round, and a pass per round would take hours.
strays = 400_000
rows = [("A", 1_160_000 + index % 2) for index in range(ROWS - strays)]
rows += [("A", 1_170_000 + index) for index in range(strays)]
write_campaign("one", rows)
expected = "A,1000000,600000,40.9999,116.0001,116.0000,0.0001,ok,,,"
printed, set_aside = report("one", ["A"])
assert printed.splitlines()[1:] == [expected] and set_aside == strays

# All of these are 15 mm high, except that every thousandth has sunk by 60 mm.
marks = {f"BM{index}": index % 1000 == 0 for index in range(ROWS // 2)}
rows = [
    (name, 1_160_150 - 600 * has_sunk + error)
    for name, has_sunk in marks.items()
    for error in [-10, 10]
]
write_campaign("many", rows)
stable = "2,2,0.0020,116.0150,116.0000,0.0150,ok,0.0150,0.0000,"
sunk = "2,2,0.0020,115.9550,116.0000,-0.0450,exceeds_tolerance,0.0150,-0.0600,suspect"
expected = [f"{name},{sunk if marks[name] else stable}" for name in sorted(marks)]
printed, set_aside = report("many", marks)
assert printed.splitlines()[1:] == expected and set_aside == 0

os.mkdir("office")
with open("office/latest.csv", "w") as earlier:
    earlier.write("yesterday\n")

with start_saving(preexec_fn=run_out_of_room) as run:
    assert run.program.wait(240) == 1 and "office/latest.csv" in run.log(), run.log()
assert is_untouched()

# This one is killed as soon as it touches the folder, which may be too late on a busy machine.
with start_saving() as run:
    run.wait_for(lambda: run.has_ended() or not is_untouched(), interval=0.001)
assert latest() in ["yesterday\n", printed]

with start_saving() as run:
    assert run.program.wait(240) == 0 and run.printed() == "" and run.log() == "", run.log()
assert os.listdir("office") == ["latest.csv"] and latest() == printed
