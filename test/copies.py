#!/usr/bin/env python3
"""Copies and restores real rigs while their simulators run, which rests on real locks and links."""
import signal
import subprocess

from rigs import check_rules, init, reported, run, simulator, start


def shell(command):
    subprocess.run(command, shell=True, check=True)


init("rig", [{"name": "shoulder", "limits": [0, 1800], "switch": 0, "speed": 400}], [])

with simulator("rig") as arm:
    shell("cp -al rig copy && cp -a rig backup")
    run("move", "copy", "shoulder", 200, exit_code=1)
    with simulator("copy"):
        run("move", "copy", "shoulder", 20)
        run("move", "rig", "shoulder", 30)
        run("forbid", "copy", "rock", "shoulder=100..150")
    assert check_rules("rig") and check_rules("copy")
    assert reported("copy")["shoulder"] == (20, 20, 20)

    # Watching takes no turn with the simulator, even one that's frozen.
    with start("move", "rig", "shoulder", 800) as controller:
        looks = 0
        while controller.poll() is None:
            run("status", "rig")
            looks += 1
    assert controller.returncode == 0 and looks >= 10
    arm.send_signal(signal.SIGSTOP)
    assert reported("rig")["shoulder"] == (830, 830, 830)

    shell("cp backup/controller/journal rig/controller && cp backup/simulator/truth rig/simulator")
    run("status", "rig", exit_code=1)
    arm.send_signal(signal.SIGCONT)
    shell("cp -a backup/. rig")
    for words in [("status", "rig"), ("plan", "rig"), ("move", "rig", "shoulder", 1)]:
        run(*words, exit_code=1)

with simulator("rig"):
    run("move", "rig", "shoulder", 10)
    assert check_rules("rig") and reported("rig")["shoulder"] == (10, 10, 10)
