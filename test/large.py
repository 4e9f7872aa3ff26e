#!/usr/bin/env python3
"""Opens a tray far larger than any real one in $PROGRAM, edits it, kills it, and reads the result."""
import csv
import fcntl
import json
import os
import pty
import select
import struct
import subprocess
import termios
import time

PROGRAM = os.environ["PROGRAM"]
RUNS = 300
LOOSE = 1000
LAST_MARKER = 99_999_999
markers = [LAST_MARKER - 1500 * (RUNS - i) for i in range(RUNS + 1)]


def piece(number):
    a, b = {"rock": "shale", "angle": number % 91}, {"rock": "coal", "angle": 45}
    return {"number": number, "length_mm": 140, "a": a, "b": b, "is_flipped": False}


# Each run has ten pieces.
lanes = [
    {"blocks": [{"pieces": [piece(10 * lane + i)]} for i in range(1, 11)]} for lane in range(RUNS)
]

# The loose pieces are confirmed as one block, which is compared with the whole log.
lanes.append({"blocks": [{"pieces": [piece(10 * RUNS + i) for i in range(1, LOOSE + 1)]}]})
log = [{"top_mm": top, "bottom_mm": top + 1000, "rock": "shale"} for top in markers[:-1]]
with open("tray.json", "w") as file:
    json.dump({"markers_mm": markers, "lanes": lanes, "log": log}, file)

keyboard, terminal = pty.openpty()
fcntl.ioctl(terminal, termios.TIOCSWINSZ, struct.pack("4H", 24, 80, 0, 0))
program = subprocess.Popen([PROGRAM, "tray.json"], stdin=terminal, stdout=terminal)
screen = b""


def wait_until(is_done):
    global screen
    deadline = time.monotonic() + 30
    while not is_done():
        assert time.monotonic() < deadline, screen[-2000:]
        if select.select([keyboard], [], [], 0.1)[0]:
            screen += os.read(keyboard, 65536)


def saved_loose_count():
    with open("tray.json") as file:
        return len(json.load(file)["lanes"][-1]["blocks"])


try:
    wait_until(lambda: b"Run 1" in screen)

    # Break a piece in the middle of the loose block.
    os.write(keyboard, b"g3500\rs139\rshale\r45\r")

    # Confirm the fit of pieces 2991 and 2992, flip them, raise the first marker by 1 mm, and set
    # piece 1 loose.
    os.write(keyboard, b"g2991\rcfg1\rE\r99549.998\r0")
    wait_until(lambda: saved_loose_count() == 2)
finally:
    # It gets no chance to save on its way out.
    program.kill()
    program.wait()

report = subprocess.run([PROGRAM, "--csv", "tray.json"], check=True, capture_output=True, text=True)
rows = list(csv.reader(report.stdout.splitlines()))[1:]
assert len(rows) == 10 * RUNS + LOOSE + 1 + RUNS
assert [row[:6] for row in rows if row[0] == str(RUNS)][:2] == [
    ["300", "2992", "140", "99998.499", "99998.739", "B"],
    ["300", "2991", "140", "99998.639", "99998.879", "B"],
]
assert ["1", "missing", "241"] in [row[:3] for row in rows]
assert rows[-1][:5] == ["loose", "1", "140", "99549.998", "99999.999"]
assert [row[:5] for row in rows if row[1] in ("3500", "4001", "3501")] == [
    ["loose", "3500", "139", "99619.858", "99929.998"],
    ["loose", "4001", "1", "99619.997", "99929.999"],
    ["loose", "3501", "140", "99619.998", "99930.139"],
]
