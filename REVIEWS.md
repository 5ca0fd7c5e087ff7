# Reviews

## 2027-01-08, after `forbid` and `allow`

Two bugs: planning can take minutes, and a long path to a rig breaks some commands. I saw no wrong
range, travel or route, no collision and no panic.

### What I tried
All of it was on the built program.
- 3,000 random arms of two to four joints, against models written for this review: the exit codes of
  `plan` and `forbid`, the best route and its ties, and `allow` undoing `forbid`. All agreed.
- 3,000 more with a running simulator, and about 3,700 real kills of `go`, `resume` and `recover`, some
  with a `forbid` between. Ranges and travel held, and without a warning no way or goal was lost.
- Odd zone names (dashes, quotes, emoji, invalid UTF-8), and the edges of each rule for a range.
- 40 `forbid`s at once, 400 with a SIGKILL a few milliseconds in, and one during a suspended move.
- Files cut short or put back, linked rigs and journals, a rig inside a rig, odd paths, and a piped
  description.
- The time that `plan` takes on about 60,000 arms of five to seven joints.

### Bug 1: with seven joints and 100 zones, `plan` can take minutes, above all after a `forbid`
Save this as arm.py. It prints an arm whose 100 random zones each name two joints.

    import json, random, sys
    r, zones = random.Random(int(sys.argv[1])), []
    while len(zones) < 100:
        when = {f"j{j}": [low := r.randrange(900), low + r.randrange(50, 400)]
                for j in r.sample(range(7), 2)}
        if not any(all(a <= p + 25 and p <= b for a, b in when.values()) for p in (0, 900)):
            zones.append({"name": f"z{len(zones)}", "when": when})
    joints = [{"name": f"j{j}", "limits": [0, 1000], "switch": 0, "speed": 200} for j in range(7)]
    print(json.dumps({"joints": joints, "forbidden": zones}))

Then:

    python3 arm.py 25 > arm.json && ./arm init rig arm.json
    ./arm simulate rig &
    sleep 1
    ./arm go rig j0=900 j1=900 j2=900 j3=900 j4=900 j5=900 j6=900 --stride 1000
    timeout -s KILL 0.07 ./arm move rig j0 25    # status has to show j0 at 900..925
    ./arm plan rig
    ./arm forbid rig wall j0=100..150
    ./arm plan rig

**Right answer:** each `plan` ends in seconds. README.md gives under a second for seven joints and 100
random zones, and expects 20 seconds only of several hundred. The second answer is just that the wall
lies between j0 and its switch, whatever the other joints do. With the same zones in a journal that
lists the wall first, `plan` says so in 0.003 seconds.

**What it did:** it gave the right answers, after these times.

| Seed | First `plan` | After the `forbid` |
|-|-|-|
| 25 | 82 s | 380 s |
| 2 | 14 s | 203 s |
| 6 | 3 s | 94 s |
| 21 | 4 s | 66 s |
| 12 | 5 s | 44 s |

Those are the five worst of seeds 0 to 29. Refusing a goal can be slow too: on a new rig from seed 4,
`plan` with the goal above took 31 seconds, where README.md gives under half a second for a route.

### Bug 2 (minor): a rig with a long path is made, but can't be simulated, and `forbid` prints noise
Use a relative path of 89 bytes or more.

    long=$(python3 -c "print('d' * 100)") && mkdir $long
    ./arm init $long/rig examples/rover.json
    ./arm forbid $long/rig rock drill=300..400
    ./arm allow $long/rig rock
    ./arm simulate $long/rig

**Right answer:** `forbid` and `allow` print nothing on success, as the ticket says. The simulator
starts, since `init` took this path and no page gives a limit.

**What it did:** `forbid` and `allow` made their changes and exited with 0, but each printed
`A connect failed: a socket's path can be at most 103 bytes, …` on standard error. `simulate` exited with
1 and `the socket's path is too long`, and `move` can't connect by that path either. A rig whose
relative path starts with `@` is like that too, with `Limits: denied …` for its message.

### For the owner to decide
README.md or NOTES.md allows each of these, but they could hurt. Unless it says otherwise, each starts
from a new rig of examples/rover.json, with a simulator running.

1. **A waiting goal can keep a real obstacle out of the rig, and the advised way out drives through
   it.** Kill `go rig shoulder=800` with the shoulder at 425..450. `forbid rig rock shoulder=100..150`
   exits with 3, because the rock blocks recovery. Only `go` or `resume` clears a goal, and both recover
   first: `go` took the shoulder through the rock to 0 and back, with no warning. No command drops a
   goal without moving. Should one, or should the zone outrank the goal?
2. **An old journal loses added zones without a word.** Copy the journal, `forbid` that rock, and put
   the copy back. `move rig shoulder 200`, which had just been refused, goes through the rock with exit
   code 0, and `truth` counts no collision. Should a journal from before a `forbid` be refused?
3. **The default stride makes a finely stepped arm crawl.** On one joint with a speed of 100,000 and no
   zones, `move` took 1 second for 100,000 steps, and `go` took 106 seconds to come back. `--stride`
   mends it, but README.md doesn't say that the default holds any arm to about 1,000 steps a second.
4. **A `go` that's waiting for the arm to stop hasn't saved its goal.** With `--on-loss finish`, kill
   `go rig shoulder=800 --stride 800`, start `go rig shoulder=100`, and press Ctrl-C half a second
   later. The waiting goal is still 800. That window lasts as long as the earlier move does.
5. **Putting both files back under a running simulator fools `status` and `plan`.** Copy both, move the
   shoulder by 200, and put both back. They exit with 0 and start from shoulder 0, while the simulator
   has it at 200. `move` and `forbid` refuse the rig. Should `status` and `plan` ask the simulator too?
