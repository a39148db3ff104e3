#!/usr/bin/env python3
"""Runs very large stations through the built program, $PROGRAM."""
import resource
import signal
import statistics
import time

import stations
from program import Editor, briefing

MAX_EDIT_SECONDS = 0.25

# What an optimized build takes, on an ordinary machine, to read the JSON of yard.json.
USUAL_READING_SECONDS = 0.010


def rail_count(name):
    with open(name) as file:
        return file.read().count('"slope"')


def type_and_quit(name, keys):
    with Editor(name) as editor:
        editor.type(keys + b"q")
        assert editor.exit_code(timeout=50) == 0


def widest_line(text):
    return max(map(len, text.splitlines()))


def processor_time():
    usage = resource.getrusage(resource.RUSAGE_CHILDREN)
    return usage.ru_utime + usage.ru_stime


def timed(run, *arguments):
    """Returns the processor time that a run of the program takes, and its result. Unlike the clock,
    that leaves out the other tests."""
    start = processor_time()
    result = run(*arguments)
    return processor_time() - start, result


def measure_slowness():
    """Returns how many times slower than usual this build is on this machine, and at least 1.

    The limit on an edit is for an optimized build, as `stet test --thorough` makes. A plain
    `stet test` makes a development build, which is two to four times slower. The yardstick is
    reading a plan that lacks its last byte. That runs none of an edit's code, so a slow edit
    can't raise its own limit."""
    with open("yard.json") as whole, open("cut.json", "w") as cut:
        cut.write(whole.read()[:-1])
    runs = [timed(briefing, "cut.json") for _ in range(9)]
    assert all("ends too soon" in run.stderr for _, run in runs), runs[0]
    return max(1, statistics.median(seconds for seconds, _ in runs) / USUAL_READING_SECONDS)


def check_edits_are_quick(name, slowness):
    """Lays ten rails and paints ten times, which has to include opening and saving the plan."""
    rails = rail_count(name)
    seconds, _ = timed(type_and_quit, name, b"KKKK" + b"-h l" * 10)
    assert rail_count(name) == rails + 10, f"the edits of {name} weren't saved"
    each, limit = seconds / 20, MAX_EDIT_SECONDS * slowness
    assert each < limit, f"an edit of {name} took {each:.2f} s, and the limit is {limit:.2f} s"


def check_saves_while_keys_wait(name):
    """Sends 200 rails at once, and hangs up when three saves have each had some of them."""
    counts = [rail_count(name)]
    with Editor(name) as editor:
        editor.type(b"KK" + b"-" * 200)
        deadline = time.monotonic() + 50
        while len(counts) <= 3:
            assert time.monotonic() < deadline, "the plan wasn't saved"
            editor.skip_output(timeout=0.05)
            if (count := rail_count(name)) != counts[-1]:
                assert count < counts[0] + 200, f"saves waited for the keys to run out: {counts}"
                counts.append(count)

        # The editor has 5 s to stop, which isn't enough for the keys that are left.
        editor.process.send_signal(signal.SIGHUP)
        assert editor.process.wait(timeout=4) == -signal.SIGHUP, "the hangup didn't end the editor"
        assert rail_count(name) >= counts[-1], "the hangup lost rails that had been saved"


def check_yard_briefing(name):
    printed = briefing(name).stdout

    # Each signal has a route straight on. Each crossover adds an eastbound route, and a westbound
    # one unless it is in the last block, which has no signal at its east end.
    assert f"LOST ROUTES: 4 of {40 * 40 * 2 + 20 * 40 + 20 * 39}\n" in printed, printed[-300:]

    # The work cuts the top track. A train between it and the next usually keeps to the upper of the
    # two for as long as it can, and now has to use the first crossover.
    assert "JOURNEYS: 2 of 120 cut, 2 diverted\n" in printed


def check_journeys_with_no_signals(name):
    """A train can cross most of this yard, and there's no signal to end a search."""
    type_and_quit(name, b"t")
    printed = briefing(name).stdout
    assert "999+ of 999+" in printed
    assert widest_line(printed) <= 76


def check_countless_ways_are_printed_quickly():
    """The 70 loops make 2^70 ways, and the work closes half of them."""
    type_and_quit("line.json", b"--|>-" + rb"\-|-|-/hhhhh--|--|--|>-" * 70 + b"hhhh ")
    seconds, run = timed(briefing, "line.json")
    assert seconds < 1, f"the briefing took {seconds} s"
    assert "\nDIVERTED  E1 → E2    999+ of 999+  R1 R3 " in run.stdout
    assert widest_line(run.stdout) <= 76


def check_thousands_of_long_routes_are_printed():
    stations.write_loops("loops.json", loops=13, length=999)
    printed = briefing("loops.json").stdout
    assert "AVAILABLE ROUTES: 8192 of 8192\n" in printed
    assert printed.count(" P") >= 8192 * 26, "switch positions are missing"
    assert widest_line(printed) <= 76


def check_moves_are_quick_with_thousands_of_next_routes():
    """The first route's details name 8,192 next routes. Each key selects it again, or leaves it."""
    stations.write_fan("fan.json", loops=13)
    assert "AVAILABLE ROUTES: 8193 of 8193\n" in briefing("fan.json").stdout
    seconds, _ = timed(type_and_quit, "fan.json", b"\t" + b"jk" * 50 + b"c" + b"l" * 100)
    assert seconds < 5, f"200 moves took {seconds} s"


def check_too_many_routes_are_refused():
    stations.write_loops("maze.json", loops=300, length=999)
    refused = briefing("maze.json")
    assert refused.returncode == 1 and refused.stdout == "" and "too many" in refused.stderr, refused


stations.write_yard("yard.json", tracks=40, blocks=40)
slowness = measure_slowness()
check_yard_briefing("yard.json")
check_edits_are_quick("yard.json", slowness)
check_saves_while_keys_wait("yard.json")

stations.write_linked_yard("linked.json", tracks=40, length=782)
assert rail_count("linked.json") >= 32800, "this yard is smaller than the first"
check_edits_are_quick("linked.json", slowness)
check_journeys_with_no_signals("linked.json")

check_countless_ways_are_printed_quickly()
check_thousands_of_long_routes_are_printed()
check_moves_are_quick_with_thousands_of_next_routes()
check_too_many_routes_are_refused()
