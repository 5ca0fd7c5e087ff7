"""Helpers for the scripts that drive the built program."""
import contextlib
import json
import os
import subprocess
import zlib

PROGRAM = os.environ["PROGRAM"]


def start(*words):
    command = [PROGRAM, *map(str, words)]
    return subprocess.Popen(command, stdout=subprocess.PIPE, stderr=subprocess.PIPE, text=True)


def run(*words, exit_code=0):
    done = subprocess.run([PROGRAM, *map(str, words)], capture_output=True, text=True, timeout=120)
    assert done.returncode == exit_code, done
    return done.stdout


def init(rig, joints, forbidden):
    with open(f"{rig}.json", "w") as file:
        json.dump({"joints": joints, "forbidden": forbidden}, file)
    run("init", rig, f"{rig}.json")


def place(rig, ranges):
    """Gives the journal's first joints these ranges. A plan needs no more, and driving there is slow."""
    with open(f"{rig}/controller/journal") as file:
        journal = json.loads(file.readline())
    for track, (low, high) in zip(journal["tracks"], ranges):
        track["confirmed_range"] = {"low": low, "high": high}
    body = json.dumps(journal)
    with open(f"{rig}/controller/journal", "w") as file:
        file.write(f"{body}\n{zlib.crc32(body.encode()):08x}\n")


@contextlib.contextmanager
def simulator(rig, on_loss="stop"):
    with start("simulate", rig, "--on-loss", on_loss) as process:
        try:
            assert process.stdout.readline() == "the simulator is ready\n"
            yield process
        finally:
            process.kill()


def reported(rig):
    """Returns each joint's lowest position, highest position and travel."""
    joints = {}
    for line in run("status", rig).splitlines()[1:]:
        if line.startswith("goal: "):
            continue
        name, position, travel = line.split()[:3]
        ends = position.split("..")
        joints[name] = (int(ends[0]), int(ends[-1]), int(travel))
    return joints


def check_rules(rig):
    """Compares the journal with the truth, and returns whether every joint is known exactly."""
    joints = reported(rig)
    _, *rows, collisions = run("truth", rig).splitlines()
    assert collisions == "collisions: 0", collisions
    assert len(rows) == len(joints)
    for row in rows:
        name, position, travel = row.split()
        low, high, recorded = joints[name]
        assert low <= int(position) <= high and int(travel) <= recorded, (row, joints)
    return all(low == high for low, high, _ in joints.values())
