#!/usr/bin/env python3
"""Plans ways of 800 turns, which would take minutes if weighing each turn's risk took a search."""
import time

from rigs import init, place, run

POSTS = 400
START = 200 * POSTS + 100

init(
    "rig",
    [
        {"name": "slide", "limits": [0, 2 * START], "switch": 0, "speed": 1000},
        {"name": "lift", "limits": [-600, 900], "switch": 0, "speed": 1000},
    ],
    [
        {
            "name": f"post {post}",
            "when": {"slide": [200 * post] * 2, "lift": [-600, 100] if post % 2 else [50, 900]},
        }
        for post in range(1, POSTS + 1)
    ],
)

place("rig", [(START, START + 30)])

started = time.monotonic()
plan = run("plan", "rig")
assert time.monotonic() - started < 30
assert len(plan.splitlines()) >= 2 * POSTS and "warning" not in plan

started = time.monotonic()
route = run("plan", "rig", f"slide={START}").removeprefix(plan)
assert time.monotonic() - started < 60
assert len(route.splitlines()) >= 2 * POSTS and "warning" not in route
