"""What the Python scripts share: ways to run $PROGRAM, wait for it and find its processes."""
import os
import re
import subprocess
import time
from pathlib import Path

# In a development build, the runtime warns of a task that computes for long, and lists its callers.
HELD_CORE_WARNING = re.compile(
    r"^A task has held its core for \d+ ms, .*\n"
    r"(  .+ \(\S+:\d+\)\n|in a task whose parent is at\n)*"
    r"(It kept that core for \d+ ms in all\.\n)?",
    re.MULTILINE,
)


def command_line(*options, campaign="camp"):
    inputs = "--grid geoid.asc --published published.csv --tolerance 0.02".split()
    return [os.environ["PROGRAM"], *inputs, *options, campaign]


def only_child(pid):
    """Returns None unless the process has just one."""
    children = subprocess.getoutput(f"pgrep -P {pid}").split()
    return int(children[0]) if len(children) == 1 else None


def cpu_ticks(pid):
    stat = Path(f"/proc/{pid}/stat").read_text()
    return sum(map(int, stat.rsplit(")", 1)[1].split()[11:13]))


class Run:
    """A run of the program, which is killed at the end of its `with` block."""

    def __init__(self, command, folder=".", **popen_options):
        self.folder = Path(folder)
        with open(self.folder / "printed", "w") as printed, open(self.folder / "log", "w") as log:
            self.program = subprocess.Popen(
                command, cwd=folder, stdout=printed, stderr=log, **popen_options
            )

    def __enter__(self):
        return self

    def __exit__(self, *_):
        self.program.kill()
        self.program.wait()

    def printed(self):
        return (self.folder / "printed").read_bytes().decode()

    def log(self):
        """Returns all that's on standard error, except that one warning."""
        return HELD_CORE_WARNING.sub("", (self.folder / "log").read_text())

    def has_ended(self):
        return self.program.poll() is not None

    def wait_for(self, condition, interval=0.005):
        """Returns the condition's first true value. Fails if the program ends without one."""
        deadline = time.monotonic() + 120
        while True:
            is_last_chance = self.has_ended() or time.monotonic() > deadline
            if found := condition():
                return found
            assert not is_last_chance, self.log()
            time.sleep(interval)

    def restarter(self):
        """The program's child starts the grid module's process, and again after each crash."""
        return only_child(self.program.pid)

    def module(self):
        """Returns None while the grid module has no process."""
        restarter = self.restarter()
        return restarter and only_child(restarter)

    def wait_for_busy_module(self, ticks):
        """Returns the grid module's process, once it has used this much processor time in all."""

        def busy_module():
            module = self.module()
            return module if module and cpu_ticks(module) >= ticks else None

        return self.wait_for(busy_module)
