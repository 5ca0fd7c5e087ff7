#!/usr/bin/env python3
"""Times plans for seven joints among 100 zones that each name two, where a search has far to go."""
import random
import subprocess

from rigs import PROGRAM, check_way, init, place, run

NAMES = [f"j{index}" for index in range(7)]
GOAL = [f"{name}=900" for name in NAMES]
JOINTS = [{"name": name, "limits": [0, 1000], "switch": 0, "speed": 200} for name in NAMES]
AT_SWITCHES = {name: (0, 0) for name in NAMES}
AT_GOAL = {name: (900, 900) for name in NAMES}
LOST = AT_GOAL | {"j0": (900, 925)}


def init_maze(seed):
    rng, zones = random.Random(seed), []
    while len(zones) < 100:
        when = {
            NAMES[joint]: [low := rng.randrange(900), low + rng.randrange(50, 400)]
            for joint in rng.sample(range(7), 2)
        }
        if not any(all(low <= at + 25 and at <= high for low, high in when.values()) for at in (0, 900)):
            zones.append({"name": f"z{len(zones)}", "when": when})
    rig = f"rig{seed}"
    init(rig, JOINTS, zones)
    return rig, zones


def plan(rig, *goal, seconds=10):
    return subprocess.run([PROGRAM, "plan", rig, *goal], capture_output=True, text=True, timeout=seconds)


# These answers came from the search as it was before it was made faster.
CLOSED_GOALS = {4, 7, 8, 10, 18, 19, 22, 27}
BLOCKED_RECOVERIES = {0, 4, 8, 10, 22, 27}

for seed in range(30):
    rig, zones = init_maze(seed)
    route = plan(rig, *GOAL)
    if seed in CLOSED_GOALS:
        assert route.returncode == 3 and route.stdout == "" and "every way" in route.stderr
    else:
        assert route.returncode == 0 and check_way(route.stdout, AT_SWITCHES, JOINTS, zones) == AT_GOAL

    # A wall across any joint's way is as quick to find, wherever it comes among the zones.
    run("forbid", rig, "fence", f"{NAMES[seed % 7]}=700..750")
    route = plan(rig, *GOAL)
    assert route.returncode == 3 and (seed in CLOSED_GOALS or route.stderr.endswith("risks fence\n"))
    run("allow", rig, "fence")

    place(rig, LOST.values())
    recovery = plan(rig, seconds=25)
    assert recovery.returncode == (3 if seed in BLOCKED_RECOVERIES else 0)
    if recovery.returncode == 0:
        assert check_way(recovery.stdout, LOST, JOINTS, zones)["j0"] == (-25, 0)

    run("forbid", rig, "wall", "j0=100..150")
    blocked = plan(rig)
    assert blocked.returncode == 3 and (seed in BLOCKED_RECOVERIES or blocked.stdout.endswith("risks wall\n"))
    assert seed != 25 or blocked.stdout == (
        "j0 has no safe way from 900..925 to its switch at 0:\n"
        "  moving -900 risks z5 (j0 at 364, j5 at 900)\n"
        "  every way between the hard stops risks wall\n"
    )
