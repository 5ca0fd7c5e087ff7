#!/usr/bin/env python3
"""Recovers and routes an arm with the widest limits, the top speed, seven joints and a thousand zones."""
import random

from rigs import check_rules, init, reported, run, simulator, start

LIMIT = 1_000_000_000
NAMES = [f"joint{index}" for index in range(7)]

rng = random.Random(1)
joints = [{"name": name, "limits": [-LIMIT, LIMIT], "switch": 0, "speed": 1_000_000} for name in NAMES]
zones = [
    {
        "name": f"zone {index}",
        "when": {name: sorted(rng.sample(range(-LIMIT, 0), 2)) for name in rng.sample(NAMES, 3)},
    }
    for index in range(1000)
]
init("rig", joints, zones)

with simulator("rig"):
    run("move", "rig", "joint0", 2 * LIMIT, exit_code=3)
    for name in NAMES:
        with start("move", "rig", name, LIMIT, "--save-every", "0s") as controller:
            while reported("rig")[name][0] == 0:
                assert controller.poll() is None
            controller.kill()
        assert not check_rules("rig")
        assert reported("rig")[name][1:] == (LIMIT, LIMIT)

    assert run("plan", "rig").count("to find the switch") == len(NAMES)

    # A watcher reads both files while they change, and mustn't take that for a mismatch.
    with start("recover", "rig", "--stride", 1) as controller:
        try:
            for _ in range(200):
                reported("rig")
            assert controller.poll() is None
        finally:
            controller.kill()

    run("recover", "rig", "--stride", 2 * LIMIT)
    assert check_rules("rig")

    # The far corner takes minutes to reach, so that's only planned.
    assert run("plan", "rig", *(f"{name}={LIMIT}" for name in NAMES)).count(f" +{LIMIT}\n") == len(NAMES)
    run("go", "rig", *(f"{name}=100000" for name in NAMES), "--stride", 2 * LIMIT)
    assert check_rules("rig") and all(low == 100_000 for low, _, _ in reported("rig").values())

    # Added zones count among the rest, with a goal waiting and a joint uncertain.
    with start("go", "rig", *(f"{name}={LIMIT}" for name in NAMES), "--stride", LIMIT) as controller:
        while reported("rig")["joint0"][1] == 100_000:
            assert controller.poll() is None
        controller.kill()

    before = run("status", "rig"), run("plan", "rig")
    for index in range(100):
        run("forbid", "rig", f"rock {index}", *(f"{name}={-LIMIT}..{-1 - index}" for name in NAMES))
    run("forbid", "rig", "everywhere", *(f"{name}={-LIMIT}..{LIMIT}" for name in NAMES), exit_code=3)
    run("forbid", "rig", "wall", f"joint6={LIMIT - 1}..{LIMIT - 1}")
    run("resume", "rig", exit_code=3)
    run("allow", "rig", "wall")
    run("allow", "rig", "zone 999", exit_code=2)
    for index in range(100):
        run("allow", "rig", f"rock {index}")
    assert (run("status", "rig"), run("plan", "rig")) == before
