#!/usr/bin/env python3
"""Times the list of mates in $PROGRAM for 1,000 loose pieces, and checks what's then saved."""
import fcntl
import json
import os
import pty
import select
import struct
import subprocess
import termios
import time

PROGRAM = os.environ["PROGRAM"]
LOOSE = 1000
INTERVALS = 100


def block(number):
    end = {"rock": "shale", "angle": 40}
    return {"pieces": [{"number": number, "length_mm": 50, "a": end, "b": end, "is_flipped": False}]}


# Every end is a mate for every other, and is compared with the whole log.
lanes = [{"blocks": [block(1)]}, {"blocks": [block(2 + i) for i in range(LOOSE)]}]
log = [
    {"top_mm": 1000 * i, "bottom_mm": 1000 * (i + 1), "rock": ["shale", "coal"][i % 2]}
    for i in range(INTERVALS)
]
with open("mates.json", "w") as file:
    json.dump({"markers_mm": [0, 1000 * INTERVALS], "lanes": lanes, "log": log}, file)

keyboard, terminal = pty.openpty()
fcntl.ioctl(terminal, termios.TIOCSWINSZ, struct.pack("4H", 24, 80, 0, 0))
program = subprocess.Popen([PROGRAM, "mates.json"], stdin=terminal, stdout=terminal)


def press(keys, is_done):
    """Returns how many seconds it takes until `is_done` accepts what the program has drawn."""
    start, drawn = time.monotonic(), b""
    os.write(keyboard, keys)
    while not is_done(drawn):
        assert time.monotonic() < start + 30, drawn[-2000:]
        if select.select([keyboard], [], [], 0.01)[0]:
            drawn += os.read(keyboard, 65536)
    return time.monotonic() - start


try:
    press(b"", lambda drawn: b"Run 1" in drawn)

    # Piece 1 is in the run, and piece 500 is loose. Each rules out one mate, and confirms the next.
    for number, key in [(1, b"b"), (500, b"t")]:
        press(b"g%d\r" % number, lambda _: True)
        seconds = press(key, lambda drawn: b"Mates for" in drawn)
        assert seconds < 1, f"the list took {seconds:.2f} s"
        press(b"xc", lambda drawn: b"Confirmed" in drawn)

    press(b"q", lambda _: program.poll() is not None)
    assert program.returncode == 0
finally:
    program.kill()
    program.wait()

with open("mates.json") as file:
    saved = json.load(file)

blocks = [block["pieces"] for lane in saved["lanes"] for block in lane["blocks"]]
fitted = [[(each["number"], each["is_flipped"]) for each in pieces] for pieces in blocks]
assert [pieces for pieces in fitted if len(pieces) > 1] == [
    [(1, False), (2, True), (500, False)]
], fitted[:3]
assert saved["ruled_out"] == [
    {"first": {"piece": 1, "end": "b"}, "second": {"piece": 2, "end": "a"}},
    {"first": {"piece": 1, "end": "a"}, "second": {"piece": 500, "end": "a"}},
], saved["ruled_out"]
