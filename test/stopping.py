#!/usr/bin/env python3
"""Stops the built program, $PROGRAM, while it's busy. Simulated time can't show this, since
computing takes none."""
import fcntl
import json
import os
import pty
import select
import signal
import struct
import tempfile
import termios
import time

RIGHT = "\x1b[C"
DOWN = "\x1b[B"
CLOSE = "close the terminal"


def shape(kind, left, top, width, depth):
    return {"kind": kind, "left": left, "top": top, "width": width, "depth": depth}


def plan_for(shapes, side=1200, start_x=0):
    return {
        "shapes": shapes,
        "pattern": {
            "style": "straight",
            "tile": {"length": side, "width": side},
            "grout": 3,
            "is_turned": False,
            "start_x": start_x,
            "start_y": 0,
        },
        "min_width": 60,
        "saw": {"kerf": 2, "keeps_edges": True},
        "spares_percent": 10,
        "tiles_per_box": 8,
        "wall_gap": 6,
    }


# The sample bathroom, with a corner that's drawn in steps. Its search takes about 13 seconds.
STEPPED = [
    shape("room", 0, 0, 2450, 1850),
    shape("alcove", 2450, 0, 620, 940),
    shape("doorway", 1400, 1850, 760, 120),
    shape("tub", 0, 0, 750, 1700),
    *(shape("wall", 0, 1840 - 10 * i, 1000 - 10 * i, 10) for i in range(100)),
]

# The largest floor, with strips. Laying it out in mosaic takes about 9 seconds.
BAYS = [
    shape("room", -20_000, -20_000, 40_000, 40_000),
    *(shape("strip", at, -20_000, 10, 40_000) for at in range(-16_000, 4000, 4000)),
    *(shape("strip", -20_000, at, 40_000, 10) for at in range(-16_000, 4000, 4000)),
]

THEIRS = plan_for(STEPPED[:1])


class Window:
    """The program, on a terminal of its own, with a saved copy of the plan."""

    def __init__(self, plan):
        self.path = os.path.join(tempfile.mkdtemp(dir="."), "plan.json")
        self.write(plan)
        self.output = b""
        self.pid, self.terminal = pty.fork()
        if self.pid == 0:
            fcntl.ioctl(0, termios.TIOCSWINSZ, struct.pack("4H", 24, 80, 0, 0))
            os.execv(os.environ["PROGRAM"], ["tiles", self.path])
        self.wait_for("Slivers")

    def write(self, plan):
        with open(self.path, "w") as file:
            json.dump(plan, file)

    def saved(self):
        with open(self.path) as file:
            return json.load(file)

    def printed(self):
        start = self.output.find(b"{")
        return json.JSONDecoder().raw_decode(self.output[start:].decode())[0] if start >= 0 else None

    def press(self, keys):
        os.write(self.terminal, keys.encode())

    def read(self):
        assert select.select([self.terminal], [], [], 120)[0], "it's stuck"
        try:
            more = os.read(self.terminal, 65536)
        except OSError:  # The program has ended.
            more = b""
        self.output += more
        return more

    def wait_for(self, text):
        while text.encode() not in self.output:
            assert self.read(), f"it didn't show {text}"

    def stop(self, how):
        if how != CLOSE:
            os.kill(self.pid, how)
            while self.read():
                pass
        os.close(self.terminal)
        os.waitpid(self.pid, 0)


def check(how, shapes, keys, side=1200, is_changed_elsewhere=False, wait=1):
    """Slides the pattern, types keys that keep the program busy, and stops it. The plan then has
    tiles of this side. Returns how many seconds the program took to end."""
    window = Window(plan_for(shapes))
    if is_changed_elsewhere:
        window.write(THEIRS)
    window.press(RIGHT)
    window.wait_for("Not saved" if is_changed_elsewhere else "10, 0")
    time.sleep(0.15)
    window.press(keys)
    time.sleep(wait)
    stopped_at = time.monotonic()
    window.stop(how)

    mine = plan_for(shapes, side, start_x=10)
    right = (THEIRS, mine) if is_changed_elsewhere else (mine, None)
    assert (window.saved(), window.printed()) == right, f"the plan is lost: {keys!r}, {how!r}"
    return time.monotonic() - stopped_at


check(CLOSE, STEPPED, "s", wait=3)
check(signal.SIGTERM, STEPPED, "s", wait=3)
check(signal.SIGTERM, STEPPED, "s", is_changed_elsewhere=True, wait=3)

# The search is given up, since whatever sent a signal may not wait for long.
for how in [signal.SIGTERM, signal.SIGHUP, signal.SIGINT, signal.SIGQUIT]:
    assert check(how, STEPPED, "s") < 5
    assert check(how, STEPPED, "s", is_changed_elsewhere=True) < 5

# These keys were meant for the suggestions, and mustn't slide the pattern.
assert check(CLOSE, STEPPED, f"s{DOWN}\r") < 5

check(CLOSE, BAYS, "e20\t20\r", side=20)
check(signal.SIGTERM, BAYS, "e20\t20\r", side=20, is_changed_elsewhere=True)
