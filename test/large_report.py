#!/usr/bin/env python3
"""Has $PROGRAM report on a million rows, first of one benchmark and then of many, and kills the
grid module partway through each. The answers are known from how the rows are made. The longer
report is then saved with --output, by runs that are cut short and by one that isn't."""
import filecmp
import os
import random
import resource
import signal
import subprocess
import time

ROWS, FILES = 1_000_000, 4
ARGUMENTS = "--grid geoid.asc --published published.csv --tolerance 0.02 --report"
COMMAND = [os.environ["PROGRAM"], *ARGUMENTS.split()]


def metres(units):
    return f"{units / 10_000:.4f}"


def write_campaign(folder, rows):
    """Each row is a benchmark and its leveled height, in tenths of a millimetre."""
    os.mkdir(folder)
    random.shuffle(rows)
    for day in range(FILES):
        with open(f"{folder}/day{day}.csv", "w") as file:
            print("benchmark,latitude,longitude,ellipsoidal_height", file=file)
            for index in range(day, len(rows), FILES):
                name, height = rows[index]
                file.write(f"{name},40.{index:09},-106,{metres(height - 160_000)}\n")


def busy_grid_module(program):
    """Waits until the module has answered for a while. It's the child of the program's child."""
    while True:
        assert program.poll() is None
        found = [str(program.pid)]
        for _ in range(2):
            found = found and subprocess.getoutput(f"pgrep -P {found[0]}").split()
        if found:
            with open(f"/proc/{found[0]}/stat") as stat:
                if sum(map(int, stat.read().rsplit(")", 1)[1].split()[11:13])) >= 10:
                    return int(found[0])
        time.sleep(0.01)


def report(folder, published):
    """Returns the report's lines, and how many rows it says are set aside."""
    with open("published.csv", "w") as file:
        print("benchmark,height", *[f"{name},116" for name in published], sep="\n", file=file)

    command = [*COMMAND, folder]
    program = subprocess.Popen(command, stdout=open("report", "w"), stderr=open("log", "w"))
    try:
        os.kill(busy_grid_module(program), signal.SIGKILL)
        assert program.wait(240) == 0
    finally:
        program.kill()

    with open("report") as printed, open("log") as log:
        return printed.read().splitlines()[1:], sum("set aside" in line for line in log)


def start_saving(**options):
    command = [*COMMAND, "--output", "office/latest.csv", "many"]
    return subprocess.Popen(command, stdout=subprocess.PIPE, stderr=subprocess.PIPE, **options)


def run_out_of_room():
    resource.setrlimit(resource.RLIMIT_FSIZE, (10_000_000, 10_000_000))


def latest():
    with open("office/latest.csv") as file:
        return file.read()


def is_untouched():
    return os.listdir("office") == ["latest.csv"] and latest() == "yesterday\n"


random.seed(1)
with open("geoid.asc", "w") as grid:
    grid.write("40 254 1 1 2 2 1\n-16 -16\n-16 -16\n")

# Each stray has a height of its own, so each takes a round, and a pass per round would take hours.
strays = 400_000
rows = [("A", 1_160_000 + index % 2) for index in range(ROWS - strays)]
rows += [("A", 1_170_000 + index) for index in range(strays)]
write_campaign("one", rows)
expected = "A,1000000,600000,40.9999,116.0001,116.0000,0.0001,ok,,,"
assert report("one", ["A"]) == ([expected], strays)

# All of these are 15 mm high, except that every thousandth has sunk by 60 mm.
marks = {f"BM{index}": index % 1000 == 0 for index in range(ROWS // 2)}
rows = [
    (name, 1_160_150 - 600 * has_sunk + error)
    for name, has_sunk in marks.items()
    for error in [-10, 10]
]
write_campaign("many", rows)
stable = "2,2,0.0020,116.0150,116.0000,0.0150,ok,0.0150,0.0000,"
sunk = "2,2,0.0020,115.9550,116.0000,-0.0450,exceeds_tolerance,0.0150,-0.0600,suspect"
expected = [f"{name},{sunk if marks[name] else stable}" for name in sorted(marks)]
assert report("many", marks) == (expected, 0)

os.mkdir("office")
with open("office/latest.csv", "w") as earlier:
    earlier.write("yesterday\n")

saving = start_saving(preexec_fn=run_out_of_room)
assert b"office/latest.csv" in saving.communicate(timeout=240)[1] and saving.returncode == 1
assert is_untouched()

# This one is killed as soon as it touches the folder, which may be too late on a busy machine.
saving = start_saving()
while saving.poll() is None and is_untouched():
    time.sleep(0.001)
saving.kill()
saving.wait()
assert latest() == "yesterday\n" or filecmp.cmp("office/latest.csv", "report", shallow=False)

saving = start_saving()
said = saving.communicate(timeout=240)
assert said == (b"", b"") and saving.returncode == 0, (said, saving.returncode)
assert os.listdir("office") == ["latest.csv"]
assert filecmp.cmp("office/latest.csv", "report", shallow=False)
