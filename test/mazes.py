#!/usr/bin/env python3
"""Times plans for seven joints among 100 zones that each name two, where a search has far to go."""
import random
import subprocess

from rigs import PROGRAM, init, place, run

NAMES = [f"j{index}" for index in range(7)]
GOAL = [f"{name}=900" for name in NAMES]
LOST = [(900, 925)] + [(900, 900)] * 6


def init_maze(seed):
    rng, zones = random.Random(seed), []
    while len(zones) < 100:
        when = {
            NAMES[joint]: [low := rng.randrange(900), low + rng.randrange(50, 400)]
            for joint in rng.sample(range(7), 2)
        }
        if not any(all(low <= at + 25 and at <= high for low, high in when.values()) for at in (0, 900)):
            zones.append({"name": f"z{len(zones)}", "when": when})
    rig = f"rig{seed}"
    init(rig, [{"name": name, "limits": [0, 1000], "switch": 0, "speed": 200} for name in NAMES], zones)
    return rig, zones


def plan(rig, *goal, seconds=10):
    return subprocess.run([PROGRAM, "plan", rig, *goal], capture_output=True, text=True, timeout=seconds)


def check_way(printed, ranges, zones):
    """Slides the ranges along the printed moves, which have to be clear. Returns where they end."""
    ranges = dict(zip(NAMES, ranges))
    for line in printed.splitlines():
        if line.startswith("  "):
            name, offset = line.split()[0], int(line.split()[1])
            low, high = ranges[name]
            swept = (low + min(offset, 0), high + max(offset, 0))
            if line.endswith("or until its switch"):
                swept = (max(swept[0], 0), swept[1])
            assert 0 <= swept[0] and swept[1] <= 1000
            box = ranges | {name: swept}
            for zone in zones:
                assert any(box[each][1] < a or b < box[each][0] for each, (a, b) in zone["when"].items())
            ranges[name] = (low + offset, high + offset)
    return list(ranges.values())


# These answers came from the search as it was before it was made faster.
CLOSED_GOALS = {4, 7, 8, 10, 18, 19, 22, 27}
BLOCKED_RECOVERIES = {0, 4, 8, 10, 22, 27}

for seed in range(30):
    rig, zones = init_maze(seed)
    route = plan(rig, *GOAL)
    if seed in CLOSED_GOALS:
        assert route.returncode == 3 and route.stdout == "" and "every way" in route.stderr
    else:
        assert route.returncode == 0 and check_way(route.stdout, [(0, 0)] * 7, zones) == [(900, 900)] * 7

    # A wall across any joint's way is as quick to find, wherever it comes among the zones.
    run("forbid", rig, "fence", f"{NAMES[seed % 7]}=700..750")
    route = plan(rig, *GOAL)
    assert route.returncode == 3 and (seed in CLOSED_GOALS or route.stderr.endswith("risks fence\n"))
    run("allow", rig, "fence")

    place(rig, LOST)
    recovery = plan(rig, seconds=25)
    assert recovery.returncode == (3 if seed in BLOCKED_RECOVERIES else 0)
    if recovery.returncode == 0:
        assert check_way(recovery.stdout, LOST, zones)[0] == (-25, 0)

    run("forbid", rig, "wall", "j0=100..150")
    blocked = plan(rig)
    assert blocked.returncode == 3 and (seed in BLOCKED_RECOVERIES or blocked.stdout.endswith("risks wall\n"))
    assert seed != 25 or blocked.stdout == (
        "j0 has no safe way from 900..925 to its switch at 0:\n"
        "  moving -900 risks z5 (j0 at 364, j5 at 900)\n"
        "  every way between the hard stops risks wall\n"
    )
