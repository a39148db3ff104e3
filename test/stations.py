"""Writes the files of stations that are too large to type."""
import collections
import json

FALL = {"rising": -1, "level": 0, "falling": 1}


def place(column, row):
    return {"column": column, "row": row}


def write_plan(name, rails, signals, joints, work):
    """Writes a plan that has no plain crossings, and names its features as the editor would."""
    sides = collections.defaultdict(lambda: {"west": 0, "east": 0})
    for column, row, slope in rails:
        sides[column, row - FALL[slope]]["east"] += 1
        sides[column + 1, row + FALL[slope]]["west"] += 1

    signals = [{"spot": place(column, row), "heading": heading} for column, row, heading in signals]
    features = [("S", {"signal": post}) for post in signals]
    for point, counts in sides.items():
        if 0 in counts.values():
            features.append(("E", {"end": place(*point)}))
        for heading, count in counts.items():
            if count > 1:
                features.append(("P", {"switch": {"point": place(*point), "heading": heading}}))

    plan = {
        "rails": [{"spot": place(column, row), "slope": slope} for column, row, slope in rails],
        "joints": [place(*spot) for spot in joints],
        "signals": signals,
        "slips": [],
        "work_area": [place(*spot) for spot in work],
        "names": [[feature, f"{prefix}{n}"] for n, (prefix, feature) in enumerate(features, 1)],
    }
    with open(name, "w") as file:
        json.dump(plan, file)


def write_yard(name, tracks, blocks):
    """Parallel tracks, with two-way signals every 20 columns and a crossover in every block."""
    rails = [(column, 2 * track, "level") for track in range(tracks) for column in range(20 * blocks)]
    posts = [(20 * block, 2 * track) for track in range(tracks) for block in range(blocks)]
    crossovers = [(column + 10, row + 1) for column, row in posts if row % 4 == 0]
    rails += [(*spot, "falling") for spot in crossovers]
    signals = [(*post, heading) for post in posts for heading in ("east", "west")]
    write_plan(name, rails, signals, posts + crossovers, [(25, 0)])


def write_linked_yard(name, tracks, length):
    """Parallel tracks with no signals. Crossovers lead both ways between each and the next."""
    rails = [(column, 2 * track, "level") for track in range(tracks) for column in range(length)]
    for track in range(tracks - 1):
        for column in range(5 + 5 * (track % 2), length, 20):
            rails.append((column, 2 * track + 1, "falling" if column // 20 % 2 else "rising"))
    joints = [(column, 2 * track) for track in range(tracks) for column in range(1, length, 20)]
    write_plan(name, rails, [], joints, [(0, 0)])


def write_loops(name, loops, length):
    """One signal before a row of loops, each of which doubles the routes."""
    rails = [(column, 0, "level") for column in range(length)]
    for loop in range(loops):
        rails += [(3 * loop + 1, 1, "falling"), (3 * loop + 2, 1, "rising")]
    write_plan(name, rails, [(0, 0, "east")], [], [])


def write_fan(name, loops):
    """One short route, and then a row of loops. Every route through them follows the first."""
    rails = [(column, 0, "level") for column in range(-3, 3 * loops + 2)]
    for loop in range(loops):
        rails += [(3 * loop + 1, 1, "falling"), (3 * loop + 2, 1, "rising")]
    write_plan(name, rails, [(-3, 0, "east"), (0, 0, "east")], [(-3, 0), (0, 0)], [])
