#!/usr/bin/env python3
"""Plans routes for seven joints among 100 random zones, which should usually take under a second."""
import random
import time

from rigs import check_way, exactly, init, is_hit, start

NAMES = [f"joint{index}" for index in range(7)]

rng = random.Random(1)
quick, found = 0, 0
for trial in range(40):
    pose, goal = ({name: rng.randint(0, 1000) for name in NAMES} for _ in range(2))
    zones = []
    while len(zones) < 100:
        names = rng.sample(NAMES, 2 + trial % 2)
        zone = {"name": f"zone {len(zones)}", "when": {name: sorted(rng.sample(range(1001), 2)) for name in names}}
        if not is_hit(zone, exactly(pose)) and not is_hit(zone, exactly(goal)):
            zones.append(zone)

    rig = f"rig{trial}"
    joints = [{"name": name, "limits": [0, 1000], "switch": pose[name], "speed": 1000} for name in NAMES]
    init(rig, joints, zones)
    started = time.monotonic()
    with start("plan", rig, *(f"{name}={position}" for name, position in goal.items())) as planner:
        printed, errors = planner.communicate()
    quick += time.monotonic() - started < 1

    if planner.returncode == 0:
        found += 1
        assert check_way(printed, exactly(pose), joints, zones) == exactly(goal)
    else:
        assert planner.returncode == 3 and "every way to that goal risks" in errors and printed == ""

assert quick >= 32 and 20 <= found < 40, (quick, found)
