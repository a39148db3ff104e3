#!/usr/bin/env python3
"""Draws in the built program, $PROGRAM, kills it, and checks that the drawing was kept."""
import time

from program import Editor, briefing

with Editor("halt.json") as editor:
    editor.type(b"--|>----|>--hhhh ")
    deadline = time.monotonic() + 20
    while "LOST ROUTES: 1 of 2" not in briefing("halt.json").stdout:
        assert time.monotonic() < deadline, "the plan wasn't saved"
        editor.skip_output(timeout=0.1)

assert "R1     S1 → S2" in briefing("halt.json").stdout
