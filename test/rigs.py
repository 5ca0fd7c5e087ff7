"""Helpers for the scripts that drive the built program."""
import contextlib
import json
import os
import subprocess
import zlib

PROGRAM = os.environ["PROGRAM"]


def start(*words):
    command = [PROGRAM, *map(str, words)]
    return subprocess.Popen(command, stdout=subprocess.PIPE, stderr=subprocess.PIPE, text=True)


def run(*words, exit_code=0):
    done = subprocess.run([PROGRAM, *map(str, words)], capture_output=True, text=True, timeout=120)
    assert done.returncode == exit_code, done
    return done.stdout


def init(rig, joints, forbidden):
    with open(f"{rig}.json", "w") as file:
        json.dump({"joints": joints, "forbidden": forbidden}, file)
    run("init", rig, f"{rig}.json")


def place(rig, ranges):
    """Gives the journal's first joints these ranges. A plan needs no more, and driving there is slow."""
    with open(f"{rig}/controller/journal") as file:
        journal = json.loads(file.readline())
    for track, (low, high) in zip(journal["tracks"], ranges):
        track["confirmed_range"] = {"low": low, "high": high}
    body = json.dumps(journal)
    with open(f"{rig}/controller/journal", "w") as file:
        file.write(f"{body}\n{zlib.crc32(body.encode()):08x}\n")


@contextlib.contextmanager
def simulator(rig, on_loss="stop"):
    with start("simulate", rig, "--on-loss", on_loss) as process:
        try:
            assert process.stdout.readline() == "the simulator is ready\n"
            yield process
        finally:
            process.kill()


def reported(rig):
    """Returns each joint's lowest position, highest position and travel."""
    joints = {}
    for line in run("status", rig).splitlines()[1:]:
        if line.startswith("goal: "):
            continue
        name, position, travel = line.split()[:3]
        ends = position.split("..")
        joints[name] = (int(ends[0]), int(ends[-1]), int(travel))
    return joints


def check_rules(rig):
    """Compares the journal with the truth, and returns whether every joint is known exactly."""
    joints = reported(rig)
    _, *rows, collisions = run("truth", rig).splitlines()
    assert collisions == "collisions: 0", collisions
    assert len(rows) == len(joints)
    for row in rows:
        name, position, travel = row.split()
        low, high, recorded = joints[name]
        assert low <= int(position) <= high and int(travel) <= recorded, (row, joints)
    return all(low == high for low, high, _ in joints.values())


def is_hit(zone, ranges):
    """Whether some pose within each joint's (low, high) is in the zone."""
    return all(low <= ranges[name][1] and ranges[name][0] <= high for name, (low, high) in zone["when"].items())


def exactly(pose):
    return {name: (position, position) for name, position in pose.items()}


def check_way(printed, ranges, joints, zones):
    """Slides the ranges along a plan's printed moves, which have to be clear. Returns where they end."""
    ranges, joints = dict(ranges), {joint["name"]: joint for joint in joints}
    for line in printed.splitlines():
        if not line.startswith("  "):
            continue
        name, offset, *ending = line.split()
        (low, high), offset, joint = ranges[name], int(offset), joints[name]
        assert " ".join(ending) == ("or until its switch" if low < high else ""), line
        lowest, highest = low + min(offset, 0), high + max(offset, 0)
        if ending and low >= joint["switch"]:
            lowest = max(lowest, joint["switch"])
        assert joint["limits"][0] <= lowest and highest <= joint["limits"][1], line
        assert not any(is_hit(zone, ranges | {name: (lowest, highest)}) for zone in zones), line
        ranges[name] = (low + offset, high + offset)
    return ranges
