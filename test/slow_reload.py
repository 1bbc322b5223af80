#!/usr/bin/env python3
"""Kills $PROGRAM's grid module, and makes each part of the reload slow in turn, both while it's
watching and in a report. A lease on a file holds up whoever opens it, and shows when that is."""
import fcntl
import os
import signal
import time
from concurrent.futures import ProcessPoolExecutor
from pathlib import Path

from helpers import Run, command_line

DELAY = 20  # In seconds. The runtime gives a call that doesn't ask for longer only 10.
OBSERVATIONS = "benchmark,latitude,longitude,ellipsoidal_height\nA,40.5,-105.5,100\n"
RESULT = "A,40.500000000,-105.500000000,100.0000,-17.5000,117.5000,117.4900,0.0100,ok"
REPORTED = "A,1,1,,117.5000,117.4900,0.0100,ok,,,occupy"


def lease(path):
    """It lasts until the file is closed."""
    signal.signal(signal.SIGIO, lambda *_: None)  # This comes when the file is wanted.
    file = open(path)
    fcntl.fcntl(file, fcntl.F_SETLEASE, fcntl.F_WRLCK)
    return file


def rows(text):
    return text.splitlines()[1:]


class HeldRun(Run):
    """The command, in a folder of its own, held up just as it's about to read its first file."""

    def __init__(self, name, options):
        folder = Path(name)
        (folder / "camp").mkdir(parents=True)
        self.grid = folder / "geoid.asc"
        self.grid.write_text("40 254 1 1 2 2 1\n-16 -17\n-18 -19\n")
        (folder / "published.csv").write_text("benchmark,height\nA,117.49\n")
        (folder / "camp/day1.csv").write_text(OBSERVATIONS)
        self.first_file = lease(folder / "camp/day1.csv")
        super().__init__(command_line(*options.split()), folder)

    def wait_for_open(self, leased):
        self.wait_for(lambda: fcntl.fcntl(leased, fcntl.F_GETLEASE) != fcntl.F_WRLCK)

    def pause(self, pid):
        """On a busy machine, a thread may go on working for a while after the signal is sent."""
        os.kill(pid, signal.SIGSTOP)
        threads = Path(f"/proc/{pid}/task")
        self.wait_for(lambda: all("(stopped)" in t.read_text() for t in threads.glob("*/status")))

    def crash(self):
        os.kill(self.module(), signal.SIGKILL)
        self.first_file.close()


def slow_start(run):
    restarter = run.restarter()
    run.pause(restarter)
    run.crash()
    time.sleep(DELAY)
    os.kill(restarter, signal.SIGCONT)


def slow_disk(run):
    with lease(run.grid) as grid:
        run.crash()
        run.wait_for_open(grid)
        time.sleep(DELAY)


def slow_module(run, ending=signal.SIGCONT):
    with lease(run.grid) as grid:
        run.crash()
        run.wait_for_open(grid)
        module = run.module()
        run.pause(module)
    time.sleep(DELAY)
    os.kill(module, ending)


def second_crash(run):
    slow_module(run, ending=signal.SIGKILL)


def check(delay, options):
    with HeldRun(delay.__name__ + options, options) as run:
        run.wait_for_open(run.first_file)
        delay(run)
        if options == "--report":
            assert run.program.wait(120) == 0 and rows(run.printed()) == [REPORTED], run.log()
        else:
            run.wait_for(lambda: ": converted" in run.log())
            (run.folder / "camp/day2.csv").write_text(OBSERVATIONS)
            run.wait_for(lambda: 'day2.csv": converted' in run.log())
            assert run.log().count(": converted") == 2, run.log()
            for name in ["day1.csv", "day2.csv"]:
                assert rows((run.folder / "camp/results" / name).read_text()) == [RESULT]


if __name__ == "__main__":
    delays = [slow_start, slow_disk, slow_module, second_crash]
    cases = [(delay, options) for delay in delays for options in ["", "--report"]]
    with ProcessPoolExecutor(len(cases)) as pool:
        for checked in [pool.submit(check, *case) for case in cases]:
            checked.result()
