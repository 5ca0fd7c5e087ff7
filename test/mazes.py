#!/usr/bin/env python3
"""Times plans for seven joints among 100 zones that each name two, where a search has far to go."""
import random
import subprocess

from rigs import PROGRAM, init, place, run

NAMES = [f"j{index}" for index in range(7)]
GOAL = [f"{name}=900" for name in NAMES]
LOST = [(900, 925)] + [(900, 900)] * 6


def init_maze(seed):
    rng, zones = random.Random(seed), []
    while len(zones) < 100:
        when = {
            NAMES[joint]: [low := rng.randrange(900), low + rng.randrange(50, 400)]
            for joint in rng.sample(range(7), 2)
        }
        if not any(all(low <= at + 25 and at <= high for low, high in when.values()) for at in (0, 900)):
            zones.append({"name": f"z{len(zones)}", "when": when})
    rig = f"rig{seed}"
    init(rig, [{"name": name, "limits": [0, 1000], "switch": 0, "speed": 200} for name in NAMES], zones)
    return rig, zones


def plan(rig, *goal, seconds=10):
    return subprocess.run([PROGRAM, "plan", rig, *goal], capture_output=True, text=True, timeout=seconds)


rig, _ = init_maze(4)
refused = plan(rig, *GOAL)
assert refused.returncode == 3 and refused.stdout == "" and "every way" in refused.stderr

rig, _ = init_maze(25)
place(rig, LOST)
assert plan(rig, seconds=25).returncode == 0
run("forbid", rig, "wall", "j0=100..150")
blocked = plan(rig)
assert blocked.returncode == 3 and blocked.stdout == (
    "j0 has no safe way from 900..925 to its switch at 0:\n"
    "  moving -900 risks z5 (j0 at 364, j5 at 900)\n"
    "  every way between the hard stops risks wall\n"
)
