#!/usr/bin/env python3
"""Draws in the built program, $PROGRAM, kills it, and checks that the drawing was kept."""
import fcntl
import os
import pty
import select
import struct
import subprocess
import termios
import time

keyboard, terminal = pty.openpty()
fcntl.ioctl(terminal, termios.TIOCSWINSZ, struct.pack("4H", 24, 80, 0, 0))
editor = subprocess.Popen([os.environ["PROGRAM"], "halt.json"], stdin=terminal, stdout=terminal)
os.close(terminal)


def briefing():
    command = [os.environ["PROGRAM"], "halt.json", "--briefing"]
    return subprocess.run(command, capture_output=True, text=True).stdout


try:
    screen = b""
    while b"Diagram" not in screen:
        screen += os.read(keyboard, 4096)

    os.write(keyboard, b"--|>----|>--hhhh ")
    deadline = time.monotonic() + 20
    while "LOST ROUTES: 1 of 2" not in briefing():
        assert time.monotonic() < deadline, "the plan wasn't saved"
        if select.select([keyboard], [], [], 0.1)[0]:
            os.read(keyboard, 65536)
finally:
    editor.kill()
    editor.wait()

assert "R1     S1 → S2" in briefing()
