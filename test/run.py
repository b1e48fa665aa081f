#!/usr/bin/env python3
"""Types into the built program, $PROGRAM, on a pseudo-terminal."""
import contextlib
import fcntl
import json
import os
import pty
import select
import stat
import struct
import subprocess
import termios


@contextlib.contextmanager
def running(slots):
    """Starts the program, and gives its process and its keyboard."""
    widths = {chr(code): 10 for code in range(32, 127)} | {" ": 5, "i": 5, "W": 20}
    with open("homepage.json", "w") as file:
        json.dump({"slots": [slot | {"font": "f"} for slot in slots], "fonts": {"f": widths}}, file)

    keyboard, terminal = pty.openpty()
    fcntl.ioctl(terminal, termios.TIOCSWINSZ, struct.pack("4H", 24, 100, 0, 0))
    command = [os.environ["PROGRAM"], "homepage.json", "export.json"]
    program = subprocess.Popen(command, stdin=terminal, stdout=terminal, stderr=subprocess.PIPE)
    os.close(terminal)
    try:
        yield program, keyboard
    finally:
        program.kill()
        os.close(keyboard)


def press(keyboard, keys, expected):
    """Types the keys, and waits for the text."""
    os.write(keyboard, keys.encode())
    screen = b""
    while expected.encode() not in screen:
        assert select.select([keyboard], [], [], 60)[0], f"it didn't show {expected}"
        screen += os.read(keyboard, 4096)


def edit(slots, steps):
    """Runs the program. Each step is some keys, and the text to wait for after them.

    Then it exports, quits and returns the exported slots.
    """
    with running(slots) as (program, keyboard):
        for keys, expected in [("", "Headline")] + steps + [("\x13", "Exported")]:
            press(keyboard, keys, expected)

        if any("\t" in keys for keys, _ in steps):
            os.write(keyboard, b"\x1b[Z")  # Shift-Tab goes back to the headline.
        os.write(keyboard, b"\x1b")
        assert program.wait(10) == 0

    with open("export.json") as file:
        exported = json.load(file)
    os.remove("export.json")
    return exported["slots"]


# A named pipe that nothing writes to is refused at the start, and never waited for later.
banner = [{"name": "Banner", "width": 900, "lines": 1}]
os.mkfifo("export.json")
with running(banner) as (program, _):
    assert program.wait(10) == 1 and b"export.json" in program.stderr.read()

os.rename("export.json", "pipe")
with running(banner) as (program, keyboard):
    press(keyboard, "", "Headline")
    press(keyboard, "Storm", "Storm")
    os.rename("pipe", "export.json")
    press(keyboard, "\x13", "pipe")
    press(keyboard, "\x1b", "Quit without exporting?")
    press(keyboard, "y", "")
    assert program.wait(10) == 0 and program.stderr.read() == b"Not exported: Storm\n"

assert stat.S_ISFIFO(os.stat("export.json").st_mode)
os.remove("export.json")

# A y that arrives along with Ctrl-S is ignored, but one straight after the question isn't.
with running(banner) as (_, keyboard):
    press(keyboard, "", "Headline")
    with open("export.json", "w") as file:
        json.dump({"source": "theirs", "slots": []}, file)
    press(keyboard, "mine\x13y", "Replace the newer export?")
    press(keyboard, "y", "Exported")

os.remove("export.json")

story = "[=a Officers|Force] face[=a |s] [new] alleged [corruption|fraud] case"
[card] = edit(
    [{"name": "Card", "width": 280, "lines": 1}],
    [(story, "Force faces alleged fraud case")],
)
assert card["lines"] == [{"text": "Force faces alleged fraud case", "width": 280}], card

# Far more than a real headline has: 100 brackets, of which 24 are in 12 ties that all overlap. Each
# yy that's kept saves two steps, which is the best use of the room.
ties = " ".join(f"[=t{number} x]" for number in range(12))
crowded = f"{ties} {ties} {'[yy|y|] ' * 76}alleged"
[card] = edit(
    [{"name": "Card", "width": 580, "lines": 1}],
    [(f"\x1b[200~{crowded}\x1b[201~", "alleged")],
)
assert card["headline"] == "Yy " + "yy " * 19 + "alleged", card

# A W is twice as wide as a w, so twenty ww with a capital would be a pixel too wide.
[card] = edit(
    [{"name": "Card", "width": 579, "lines": 1}],
    [(f"\x1b[200~{crowded.replace('y', 'w')}\x1b[201~", "alleged")],
)
assert card["lines"] == [{"text": "x x " + "ww " * 19 + "alleged", "width": 575}], card

# Pinning the first tie to its x leaves room for one yy fewer.
[card] = edit(
    [{"name": "Card", "width": 580, "lines": 1}],
    [(f"\x1b[200~{crowded}\x1b[201~", "alleged"), ("\t", "pinning"), ("\x1b[B", "Pinned")],
)
assert card["pins"] == [{"bracket": 1, "option": 1}], card
assert card["headline"] == "x x " + "yy " * 19 + "alleged", card
