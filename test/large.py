#!/usr/bin/env python3
"""Runs very large stations through the built program, $PROGRAM."""
import collections
import json
import os
import subprocess

FALL = {"rising": -1, "level": 0, "falling": 1}


def place(column, row):
    return {"column": column, "row": row}


def write_plan(name, rails, signals, joints, work):
    """Writes a plan that has no plain crossings, and names its features as the editor would."""
    sides = collections.defaultdict(lambda: {"west": 0, "east": 0})
    for column, row, slope in rails:
        sides[column, row - FALL[slope]]["east"] += 1
        sides[column + 1, row + FALL[slope]]["west"] += 1

    signals = [{"spot": place(column, row), "heading": heading} for column, row, heading in signals]
    features = [("S", {"signal": signal}) for signal in signals]
    for point, counts in sides.items():
        if 0 in counts.values():
            features.append(("E", {"end": place(*point)}))
        for heading, count in counts.items():
            if count > 1:
                features.append(("P", {"switch": {"point": place(*point), "heading": heading}}))

    plan = {
        "rails": [{"spot": place(column, row), "slope": slope} for column, row, slope in rails],
        "joints": [place(*spot) for spot in joints],
        "signals": signals,
        "slips": [],
        "work_area": [place(*spot) for spot in work],
        "names": [[feature, f"{prefix}{n}"] for n, (prefix, feature) in enumerate(features, 1)],
    }
    with open(name, "w") as file:
        json.dump(plan, file)


def write_yard(name, tracks, blocks):
    """Parallel tracks, with two-way signals every 20 columns and a crossover in every block."""
    rails = [(column, 2 * track, "level") for track in range(tracks) for column in range(20 * blocks)]
    posts = [(20 * block, 2 * track) for track in range(tracks) for block in range(blocks)]
    crossovers = [(column + 10, row + 1) for column, row in posts if row % 4 == 0]
    rails += [(*spot, "falling") for spot in crossovers]
    signals = [(*post, heading) for post in posts for heading in ("east", "west")]
    write_plan(name, rails, signals, posts + crossovers, [(25, 0)])


def write_loops(name, loops, length):
    """One signal before a row of loops, each of which doubles the routes."""
    rails = [(column, 0, "level") for column in range(length)]
    for loop in range(loops):
        rails += [(3 * loop + 1, 1, "falling"), (3 * loop + 2, 1, "rising")]
    write_plan(name, rails, [(0, 0, "east")], [], [])


def briefing(name):
    command = [os.environ["PROGRAM"], name, "--briefing"]
    return subprocess.run(command, capture_output=True, text=True, timeout=50)


# Each signal has a route straight on. Each crossover adds an eastbound route, and a westbound one
# unless it is in the last block, which has no signal at its east end.
write_yard("yard.json", tracks=40, blocks=40)
printed = briefing("yard.json").stdout
assert f"LOST ROUTES: 4 of {40 * 40 * 2 + 20 * 40 + 20 * 39}\n" in printed, printed[-300:]

write_loops("loops.json", loops=13, length=999)
assert "AVAILABLE ROUTES: 8192 of 8192\n" in briefing("loops.json").stdout

write_loops("maze.json", loops=300, length=999)
refused = briefing("maze.json")
assert refused.returncode == 1 and refused.stdout == "" and "too many" in refused.stderr, refused
