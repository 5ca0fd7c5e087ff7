#!/usr/bin/env python3
"""Sends SIGKILL to real controllers and simulators, during moves, recoveries, routes and changes of zones."""
import pathlib
import random
import time

from rigs import check_rules, init, reported, run, simulator, start

rng = random.Random(1)
init(
    "rig",
    [
        {"name": "shoulder", "limits": [-900, 900], "switch": 0, "speed": 2000},
        {"name": "drill", "limits": [0, 400], "switch": 0, "speed": 2000},
    ],
    [{"name": "drill against the deck", "when": {"shoulder": [-50, 50], "drill": [150, 400]}}],
)


def interrupt(arm, *words):
    """Starts a command, and soon kills it or, if one is given, its simulator."""
    with start(*words, "--save-every", "30ms") as controller:
        time.sleep(rng.uniform(0, 0.15))
        (arm or controller).kill()
        _, errors = controller.communicate(timeout=60)
    outcome = controller.returncode
    was_refused = outcome == 3 and errors.startswith("arm: refused:")
    was_cut_short = outcome == 1 and "the simulator" in errors if arm else outcome == -9
    assert outcome == 0 or was_refused or was_cut_short, (words, outcome, errors)
    assert "contradicts" not in errors
    return check_rules("rig")


# A slow machine may take more rounds, since more of its kills come before the move has begun.
kills_that_left_a_range = 0
for _ in range(300):
    with simulator("rig", rng.choice(["stop", "finish"])) as arm:
        for joint, low, high in [("shoulder", -300, 300), ("drill", 0, 400)]:
            steps = rng.randint(low, high) - reported("rig")[joint][0]
            interrupt(None, "move", "rig", joint, steps)
        for victim in [None, None, arm]:
            kills_that_left_a_range += not interrupt(victim, "recover", "rig", "--stride", 60)

    with simulator("rig"):
        run("recover", "rig", "--stride", 60)
        assert check_rules("rig")

    if kills_that_left_a_range >= 30:
        break

assert kills_that_left_a_range >= 30

# The drill has to come in whenever the shoulder swings across the deck.
kills_on_the_way = 0
for turn in range(300):
    goal = {"shoulder": rng.randint(100, 300) * (-1) ** turn, "drill": rng.randint(150, 400)}
    with simulator("rig", rng.choice(["stop", "finish"])) as arm:
        interrupt(None, "go", "rig", *(f"{joint}={position}" for joint, position in goal.items()))
        if "goal: " not in run("status", "rig"):
            continue
        interrupt(rng.choice([None, arm]), "resume", "rig", "--stride", 10)

    if "goal: " in run("status", "rig"):
        kills_on_the_way += 1
        with simulator("rig"):
            assert "goal: " not in run("resume", "rig", "--stride", 60)

    assert check_rules("rig")
    assert {joint: low for joint, (low, _, _) in reported("rig").items()} == goal
    if kills_on_the_way >= 15:
        break

assert kills_on_the_way >= 15

# The drill is out of the rock, and has the same ranges and travel whenever a kill lands.
status = run("status", "rig")
journal = pathlib.Path("rig/controller/journal")
without_rock = journal.read_bytes()
for _ in range(100):
    for words in [("forbid", "rig", "rock", "drill=0..9"), ("allow", "rig", "rock")]:
        with start(*words) as controller:
            time.sleep(rng.uniform(0, 0.01))
            controller.kill()
        assert run("status", "rig") == status
        with start("plan", "rig", "drill=9") as planner:
            has_rock = "risks rock" in planner.communicate()[1]

        # A journal from before is refused exactly while the rock is there.
        latest = journal.read_bytes()
        journal.write_bytes(without_rock)
        run("status", "rig", exit_code=1 if has_rock else 0)
        journal.write_bytes(latest)

        is_done = has_rock == (words[0] == "forbid")
        assert controller.returncode == -9 or (controller.returncode == 0 and is_done)
        run(*words, exit_code=2 if is_done else 0)
