# Reviews

## 2027-01-08, after `forbid` and `allow`

Two bugs: planning can take minutes, and a long path to a rig breaks some commands. I saw no wrong
range, travel or route, no collision and no panic.

### What I tried
All of it was on the built program.
- 3,000 random arms of two to four joints, against models written for this review: the exit codes of
  `plan` and `forbid`, the best route and its ties, and `allow` undoing `forbid`. All agreed.
- 3,000 more with a running simulator, and about 3,700 real kills of `go`, `resume` and `recover`, some
  with a `forbid` between. Ranges and travel held, and without a warning no way or goal was lost.
- Odd zone names (dashes, quotes, emoji, invalid UTF-8), and the edges of each rule for a range.
- 40 `forbid`s at once, 400 with a SIGKILL a few milliseconds in, and one during a suspended move.
- Files cut short or put back, linked rigs and journals, a rig inside a rig, odd paths, and a piped
  description.
- The time that `plan` takes on about 60,000 arms of five to seven joints.

### Bug 1: with seven joints and 100 zones, `plan` can take minutes, above all after a `forbid`
Save this as arm.py. It prints an arm whose 100 random zones each name two joints.

    import json, random, sys
    r, zones = random.Random(int(sys.argv[1])), []
    while len(zones) < 100:
        when = {f"j{j}": [low := r.randrange(900), low + r.randrange(50, 400)]
                for j in r.sample(range(7), 2)}
        if not any(all(a <= p + 25 and p <= b for a, b in when.values()) for p in (0, 900)):
            zones.append({"name": f"z{len(zones)}", "when": when})
    joints = [{"name": f"j{j}", "limits": [0, 1000], "switch": 0, "speed": 200} for j in range(7)]
    print(json.dumps({"joints": joints, "forbidden": zones}))

Then:

    python3 arm.py 25 > arm.json && ./arm init rig arm.json
    ./arm simulate rig &
    sleep 1
    ./arm go rig j0=900 j1=900 j2=900 j3=900 j4=900 j5=900 j6=900 --stride 1000
    timeout -s KILL 0.07 ./arm move rig j0 25    # status has to show j0 at 900..925
    ./arm plan rig
    ./arm forbid rig wall j0=100..150
    ./arm plan rig

**Right answer:** each `plan` ends in seconds. README.md gives under a second for seven joints and 100
random zones, and expects 20 seconds only of several hundred. The second answer is just that the wall
lies between j0 and its switch, whatever the other joints do. With the same zones in a journal that
lists the wall first, `plan` says so in 0.003 seconds.

**What it did:** it gave the right answers, after these times.

| Seed | First `plan` | After the `forbid` |
|-|-|-|
| 25 | 82 s | 380 s |
| 2 | 14 s | 203 s |
| 6 | 3 s | 94 s |
| 21 | 4 s | 66 s |
| 12 | 5 s | 44 s |

Those are the five worst of seeds 0 to 29. Refusing a goal can be slow too: on a new rig from seed 4,
`plan` with the goal above took 31 seconds, where README.md gives under half a second for a route.

### Bug 2 (minor): a rig with a long path is made, but can't be simulated, and `forbid` prints noise
Use a relative path of 89 bytes or more.

    long=$(python3 -c "print('d' * 100)") && mkdir $long
    ./arm init $long/rig examples/rover.json
    ./arm forbid $long/rig rock drill=300..400
    ./arm allow $long/rig rock
    ./arm simulate $long/rig

**Right answer:** `forbid` and `allow` print nothing on success, as the ticket says. The simulator
starts, since `init` took this path and no page gives a limit.

**What it did:** `forbid` and `allow` made their changes and exited with 0, but each printed
`A connect failed: a socket's path can be at most 103 bytes, …` on standard error. `simulate` exited with
1 and `the socket's path is too long`, and `move` can't connect by that path either. A rig whose
relative path starts with `@` is like that too, with `Limits: denied …` for its message.

### For the owner to decide
README.md or NOTES.md allows each of these, but they could hurt. Unless it says otherwise, each starts
from a new rig of examples/rover.json, with a simulator running.

1. **A waiting goal can keep a real obstacle out of the rig, and the advised way out drives through
   it.** Kill `go rig shoulder=800` with the shoulder at 425..450. `forbid rig rock shoulder=100..150`
   exits with 3, because the rock blocks recovery. Only `go` or `resume` clears a goal, and both recover
   first: `go` took the shoulder through the rock to 0 and back, with no warning. No command drops a
   goal without moving. Should one, or should the zone outrank the goal?
2. **An old journal loses added zones without a word.** Copy the journal, `forbid` that rock, and put
   the copy back. `move rig shoulder 200`, which had just been refused, goes through the rock with exit
   code 0, and `truth` counts no collision. Should a journal from before a `forbid` be refused?
3. **The default stride makes a finely stepped arm crawl.** On one joint with a speed of 100,000 and no
   zones, `move` took 1 second for 100,000 steps, and `go` took 106 seconds to come back. `--stride`
   mends it, but README.md doesn't say that the default holds any arm to about 1,000 steps a second.
4. **A `go` that's waiting for the arm to stop hasn't saved its goal.** With `--on-loss finish`, kill
   `go rig shoulder=800 --stride 800`, start `go rig shoulder=100`, and press Ctrl-C half a second
   later. The waiting goal is still 800. That window lasts as long as the earlier move does.
5. **Putting both files back under a running simulator fools `status` and `plan`.** Copy both, move the
   shoulder by 200, and put both back. They exit with 0 and start from shoulder 0, while the simulator
   has it at 200. `move` and `forbid` refuse the rig. Should `status` and `plan` ask the simulator too?

## 2027-01-08, a second look at the same code

Two more bugs, both minor: the simulator can't keep up with a fast arm that has many zones, and a
hard-linked copy of a running rig moves the original's arm. I saw no collision and no panic, and no
wrong range or route apart from that copy. No code has changed since the review above, so its bugs and
questions stand.

### What I tried
All of it was on the built program, and I looked where the review above didn't.
- 3,600 random arms of four to seven joints, with journals written to have several joints uncertain,
  against new models. They checked which joints are blocked, each printed step, exactly when either
  warning comes, the zones that are said to close a goal, and the best route. All agreed, and about 300
  real `go`s ended as they should.
- The simulator's side: signals, a freeze, 300 kills of both processes in mid-move, 3,000 callers that
  sent rubbish or nothing, and a controller that waited over five minutes for a move to finish.
- A rig renamed, removed or copied while in use, a removed socket, failing saves, a closed or full
  standard output, 300 kills aimed at `init`, and 20 `init`s or `go`s at once.
- Rigs with a killed move from five earlier builds, and those builds' simulators. Every rig opened.
- Odd descriptions (repeated keys, a byte-order mark, fractions), odd numbers and options, plans of two
  billion steps, 2,000 joints, and 100,000 zones.
- The time that `plan` takes. With up to 150 zones drawn from round obstacles, 2,300 arms each took under
  0.1 seconds. With twelve random zones, 107,000 arms took 2 seconds at most. Tuning one of those to be
  slow got it to 29 seconds, which README.md's warning covers.

### Bug 3 (minor): with many zones, a fast joint crawls, and with very many its moves fail
Save this as zones.py. None of its zones is near the move, or names the moving joint.

    import json, sys
    joints = [{"name": n, "limits": [-10**9, 10**9], "switch": 0, "speed": 10**6} for n in "abcdefg"]
    zones = [{"name": f"z{k}", "when": {"g": [-k, -k]}} for k in range(1, int(sys.argv[1]) + 1)]
    print(json.dumps({"joints": joints, "forbidden": zones}))

Then:

    python3 zones.py 10000 > arm.json && ./arm init rig arm.json
    ./arm simulate rig &
    sleep 2
    time ./arm move rig a 1000000

**Right answer:** the move takes about a second, and leaves `a` exactly at 1000000. README.md allows a
speed of a million steps a second, and says only of planning that zones slow it. A timed kill lands in
the wrong place if the arm doesn't keep its speed.

**What it did:**

| Zones | The move |
|-|-|
| 100 | 1.4 s |
| 1,000, as many as test/large.py has | 11 s |
| 10,000 | 122 s |
| 100,000 | exit 1 after 10 s, with `lost contact with the simulator` |

In the last case nothing was killed and the simulator was still running, but `a` was left at 0..1000000.

### Bug 4 (minor): moving a hard-linked copy of a running rig moves the original's arm
`cp -al` is a common way to take a snapshot. A plain `cp -a` doesn't have this fault.

    ./arm init rig examples/rover.json
    ./arm simulate rig &
    sleep 1
    cp -al rig copy
    ./arm move copy shoulder 200

**Right answer:** the move is refused, since no simulator was started for `copy`, and `rig` is left
alone. NOTES.md says that a copy of a whole rig is a rig too, and that each joint really is inside the
range that's reported for it.

**What it did:** it exited with 0 and printed the shoulder at exactly 200, while `truth copy` has it at 0
and `truth rig` at 200. After that, `status` refuses both rigs with `the journal doesn't match the moves
that the arm has made`, and so does `recover rig`. The original's lifetime travel is then only in the
copy's journal. Copying that into `rig` mends the original, but nothing says so. `simulate copy` also
fails while the original's simulator runs, with `the address is already in use`.

### For the owner to decide
These carry on from the five above. The first two start from a new rig of examples/rover.json, with a
simulator running, after `move rig shoulder 200`.

6. **`forbid` can wall a joint off from its switch without a word.** `forbid rig rock shoulder=100..150`
   exits with 0, and `plan` says only that every joint is known exactly. But a kill during any `move` of
   the shoulder now leaves it with no safe way, and `move` doesn't warn. `go` does, and goes a step at a
   time: 600 steps took 20 seconds, against 1.5 before, both with `--stride 1000`. Should `plan` or
   `forbid` say that a switch is out of reach?
7. **A waiting goal that's shut off hides the recovery plan.** Add that rock, and kill
   `go rig shoulder=800` so that the shoulder is uncertain. Then `forbid rig crate shoulder=750..850` is
   accepted, and plain `plan` prints nothing but `that goal risks crate`. It still does after
   `allow rig rock`, when `recover` will move the arm and succeed. Should plain `plan` show the recovery
   before it refuses the waiting goal?
8. **A frozen controller stalls the arm, which then outruns its speed.** On one joint with a speed of
   20, send SIGSTOP to a move of 800 steps after a second. The joint halts at 131, with either
   `--on-loss`. Send SIGCONT 25 seconds later, and it takes 276 steps in the next second. After 45
   seconds, the controller instead exits with `lost contact with the simulator`. The ranges held, but no
   page says what a hang does, and an engineer may well rehearse one. Should the arm keep its own pace?
