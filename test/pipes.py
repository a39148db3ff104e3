#!/usr/bin/env python3
"""Puts a pipe where the built program, $PROGRAM, has its plan. A fake disk can't show a hang."""
import os

from program import Editor


def edit(name, keys, meanwhile=lambda: None, pass_fds=()):
    """Opens the editor, calls `meanwhile`, types the keys, and returns the exit code."""
    with Editor(name, pass_fds) as editor:
        meanwhile()
        editor.type(keys)
        return editor.exit_code(timeout=20)


def put_pipe_in_place():
    os.remove("halt.json")
    os.mkfifo("halt.json")


os.mkdir("pipes")
os.chdir("pipes")
assert edit("halt.json", b"--|>--q") == 0
with open("halt.json", "rb") as file:
    plan = file.read()

# A pipe that takes the file's place is someone else's change.
assert edit("halt.json", b"pq", put_pipe_in_place) == 1
assert sorted(os.listdir()) == ["halt-unsaved-briefing.txt", "halt-unsaved.json", "halt.json"]
with open("halt-unsaved.json", "rb") as file:
    assert file.read() == plan

# A plan that's piped in can't be read twice, and that isn't a change.
reader, writer = os.pipe()
os.write(writer, plan)
os.close(writer)
assert edit(f"/dev/fd/{reader}", b"pq", pass_fds=[reader]) == 0
assert os.path.exists(f"{reader}-briefing.txt") and not os.path.exists(f"{reader}-unsaved.json")
