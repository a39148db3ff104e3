#!/usr/bin/env python3
"""Runs very large stations through the built program, $PROGRAM."""
import collections
import json
import resource
import signal
import time

from program import Editor, briefing

FALL = {"rising": -1, "level": 0, "falling": 1}


def place(column, row):
    return {"column": column, "row": row}


def write_plan(name, rails, signals, joints, work):
    """Writes a plan that has no plain crossings, and names its features as the editor would."""
    sides = collections.defaultdict(lambda: {"west": 0, "east": 0})
    for column, row, slope in rails:
        sides[column, row - FALL[slope]]["east"] += 1
        sides[column + 1, row + FALL[slope]]["west"] += 1

    signals = [{"spot": place(column, row), "heading": heading} for column, row, heading in signals]
    features = [("S", {"signal": post}) for post in signals]
    for point, counts in sides.items():
        if 0 in counts.values():
            features.append(("E", {"end": place(*point)}))
        for heading, count in counts.items():
            if count > 1:
                features.append(("P", {"switch": {"point": place(*point), "heading": heading}}))

    plan = {
        "rails": [{"spot": place(column, row), "slope": slope} for column, row, slope in rails],
        "joints": [place(*spot) for spot in joints],
        "signals": signals,
        "slips": [],
        "work_area": [place(*spot) for spot in work],
        "names": [[feature, f"{prefix}{n}"] for n, (prefix, feature) in enumerate(features, 1)],
    }
    with open(name, "w") as file:
        json.dump(plan, file)


def write_yard(name, tracks, blocks):
    """Parallel tracks, with two-way signals every 20 columns and a crossover in every block."""
    rails = [(column, 2 * track, "level") for track in range(tracks) for column in range(20 * blocks)]
    posts = [(20 * block, 2 * track) for track in range(tracks) for block in range(blocks)]
    crossovers = [(column + 10, row + 1) for column, row in posts if row % 4 == 0]
    rails += [(*spot, "falling") for spot in crossovers]
    signals = [(*post, heading) for post in posts for heading in ("east", "west")]
    write_plan(name, rails, signals, posts + crossovers, [(25, 0)])


def write_linked_yard(name, tracks, length):
    """Parallel tracks with no signals. Crossovers lead both ways between each and the next."""
    rails = [(column, 2 * track, "level") for track in range(tracks) for column in range(length)]
    for track in range(tracks - 1):
        for column in range(5 + 5 * (track % 2), length, 20):
            rails.append((column, 2 * track + 1, "falling" if column // 20 % 2 else "rising"))
    joints = [(column, 2 * track) for track in range(tracks) for column in range(1, length, 20)]
    write_plan(name, rails, [], joints, [(0, 0)])


def write_loops(name, loops, length):
    """One signal before a row of loops, each of which doubles the routes."""
    rails = [(column, 0, "level") for column in range(length)]
    for loop in range(loops):
        rails += [(3 * loop + 1, 1, "falling"), (3 * loop + 2, 1, "rising")]
    write_plan(name, rails, [(0, 0, "east")], [], [])


def write_fan(name, loops):
    """One short route, and then a row of loops. Every route through them follows the first."""
    rails = [(column, 0, "level") for column in range(-3, 3 * loops + 2)]
    for loop in range(loops):
        rails += [(3 * loop + 1, 1, "falling"), (3 * loop + 2, 1, "rising")]
    write_plan(name, rails, [(-3, 0, "east"), (0, 0, "east")], [(-3, 0), (0, 0)], [])


def rail_count(name):
    with open(name) as file:
        return file.read().count('"slope"')


def type_and_quit(name, keys):
    with Editor(name) as editor:
        editor.type(keys + b"q")
        assert editor.exit_code(timeout=50) == 0


def processor_time():
    """What the runs that have ended took. Unlike the clock, it leaves out the other tests."""
    usage = resource.getrusage(resource.RUSAGE_CHILDREN)
    return usage.ru_utime + usage.ru_stime


def check_edits_are_quick(name):
    """Lays ten rails and paints ten times, which has to include opening and saving the plan."""
    rails, start = rail_count(name), processor_time()
    type_and_quit(name, b"KKKK" + b"-h l" * 10)
    each = (processor_time() - start) / 20
    assert rail_count(name) == rails + 10 and each < 0.25, f"an edit of {name} took {each} s"


def check_saves_while_keys_wait(name):
    """Sends 200 rails at once, and hangs up when three saves have each had some of them."""
    counts = [rail_count(name)]
    with Editor(name) as editor:
        editor.type(b"KK" + b"-" * 200)
        deadline = time.monotonic() + 50
        while len(counts) <= 3:
            assert time.monotonic() < deadline, "the plan wasn't saved"
            editor.skip_output(timeout=0.05)
            if (count := rail_count(name)) != counts[-1]:
                assert count < counts[0] + 200, f"saves waited for the keys to run out: {counts}"
                counts.append(count)

        # The editor has 5 s to stop, which isn't enough for the keys that are left.
        editor.process.send_signal(signal.SIGHUP)
        assert editor.process.wait(timeout=4) == -signal.SIGHUP and rail_count(name) >= counts[-1]


# Each signal has a route straight on. Each crossover adds an eastbound route, and a westbound one
# unless it is in the last block, which has no signal at its east end.
write_yard("yard.json", tracks=40, blocks=40)
printed = briefing("yard.json").stdout
assert f"LOST ROUTES: 4 of {40 * 40 * 2 + 20 * 40 + 20 * 39}\n" in printed, printed[-300:]

# The work cuts the top track. A train between it and the next usually keeps to the upper of the
# two for as long as it can, and now has to use the first crossover.
assert "JOURNEYS: 2 of 120 cut, 2 diverted\n" in printed
check_edits_are_quick("yard.json")
check_saves_while_keys_wait("yard.json")

# A train can cross most of this yard, and there's no signal to end a search.
write_linked_yard("linked.json", tracks=40, length=782)
assert rail_count("linked.json") >= 32800
check_edits_are_quick("linked.json")
type_and_quit("linked.json", b"t")
printed = briefing("linked.json").stdout
assert "999+ of 999+" in printed and max(map(len, printed.splitlines())) <= 76

# The 70 loops make 2^70 ways, and the work closes half of them.
type_and_quit("line.json", b"--|>-" + rb"\-|-|-/hhhhh--|--|--|>-" * 70 + b"hhhh ")
start = processor_time()
printed = briefing("line.json").stdout
assert processor_time() - start < 1 and "\nDIVERTED  E1 → E2    999+ of 999+  R1 R3 " in printed
assert max(map(len, printed.splitlines())) <= 76

write_loops("loops.json", loops=13, length=999)
printed = briefing("loops.json").stdout
assert "AVAILABLE ROUTES: 8192 of 8192\n" in printed
assert max(map(len, printed.splitlines())) <= 76 and printed.count(" P") >= 8192 * 26

# The first route's details name 8,192 next routes. Each key selects it again, or leaves it.
write_fan("fan.json", loops=13)
assert "AVAILABLE ROUTES: 8193 of 8193\n" in briefing("fan.json").stdout
start = processor_time()
type_and_quit("fan.json", b"\t" + b"jk" * 50 + b"c" + b"l" * 100)
assert processor_time() - start < 5

write_loops("maze.json", loops=300, length=999)
refused = briefing("maze.json")
assert refused.returncode == 1 and refused.stdout == "" and "too many" in refused.stderr, refused
