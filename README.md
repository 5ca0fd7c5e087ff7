# Where the Arm Might Be

This program lets a mechanism engineer rehearse a reset on a simulated rover arm, whose joints know
their position only at a reference switch. It runs on Linux.

A *controller* saves each move in a *journal* before it sends that move to a *simulator*, which plays
the arm. If the controller is killed in the middle of a move, the journal gives a range of positions
for every joint. The program refuses any move that could enter a *zone* from anywhere in those ranges.
A zone is a forbidden combination of positions, such as a drill against the deck. The program then
finds a safe way back to the switches, or says why there's none. It can also take the arm to a pose,
carry on there after a kill, and keep clear of obstacles that turn up later.

## Rehearse a reset

A *rig* is the folder that holds one rehearsal. From the top of this project, build the program, make
a rig from [an arm's description](examples/rover.json), and start its simulator:

    $ stet build && mkdir -p run && cp tmp/main run/arm && cd run
    $ ./arm init rig ../examples/rover.json
    $ ./arm simulate rig &
    $ sleep 1

Reach past the mast and over the wheel, put out the drill, and kill the controller in mid-swing. The
last move saves no progress, so that your numbers will be the ones shown here. The examples leave out
what a command prints when it finishes moving the arm.

    $ ./arm move rig shoulder 600
    $ ./arm move rig elbow 400
    $ ./arm move rig shoulder 500
    $ ./arm move rig drill 200
    $ timeout -s KILL 0.4 ./arm move rig shoulder 300 --save-every 1h

Now the shoulder may be anywhere along that move, and a move has to be safe from all of those places:

    $ ./arm status rig
    joint       position  travel
    shoulder  1100..1400    1400  unfinished: 0 confirmed of +300
    elbow            400     400
    drill            200     200
    $ ./arm move rig shoulder -550
    arm: refused: that move risks drill against the deck (shoulder at 550, drill at 200)

`plan` shows a safe way to the shoulder's switch, and `recover` carries it out:

    $ ./arm plan rig
    to find the switch of shoulder:
      drill -51
      shoulder -599 or until its switch
      elbow -201
      shoulder -801 or until its switch
    $ ./arm recover rig

`./arm truth rig` shows where the simulator's joints really are, and counts its collisions. Had the
interrupted move been 700 steps, the range would be too wide for the elbow to come down between the
wheel and the mast, and `plan` would have said so:

    shoulder has no safe way from 1100..1800 to its switch at 0:
      moving -1100 risks drill against the deck (shoulder at 0, drill at 200)
      every way between the hard stops risks forearm against the mast or forearm against the wheel

`recover` moves in *strides* of 25 steps, and you may kill it too. A move is *risky* if a kill during it
could leave a joint that was exact, or had a sure way to its switch, with neither. Where a whole stride
would be risky, `recover` makes the longest moves that aren't. Where even one step is, it goes a step at
a time, and first prints this warning once. `plan` ends with the same warning if it has such a step.

    warning: a kill during this recovery may leave a joint with no safe way

## Go to a pose

`go` finds its own way around the zones to a *goal*. A joint that you don't name ends where it started,
and an uncertain one has to be named. Carrying on with the same rig, go home, and then kill a `go`:

    $ ./arm go rig elbow=0 drill=0
    $ ./arm plan rig shoulder=1400 elbow=400 drill=200
    every joint is known exactly
    to reach the goal:
      shoulder +899
      elbow +400
      shoulder +501
      drill +200
    $ timeout -s KILL 1 ./arm go rig shoulder=1400 elbow=400 drill=200
    shoulder +899
    $ ./arm status rig | tail -1
    goal: shoulder 1400, elbow 400, drill 200
    $ ./arm resume rig
    $ kill %1  # Stops the simulator.

The goal waits until `go` or `resume` arrives, or another `go` replaces it, and plain `plan` shows the
route to it. Both commands first recover if a joint is uncertain. A goal that's forbidden, or that no
safe moves reach, is refused before anything moves.

The route has the least travel, and then the fewest moves. In a tie, the first move that differs
decides: the earlier joint, then the longer move, then the upward one. With more than twelve zones
it's just some safe route, which may be longer. Risky moves are shortened as in `recover`, and a route
with a risky step has a warning of its own:

    warning: a kill on this route may leave a joint with no safe way

## Keep clear of a new obstacle

`forbid` adds a zone to a rig, and `allow` takes an added one away. Both ends of a range are included,
and a joint that you don't name may be anywhere. Neither command needs a simulator, so this example
makes a new rig and starts none:

    $ ./arm init site ../examples/rover.json
    $ ./arm forbid site "forearm against the rock" shoulder=1200..1300 elbow=-600..450
    $ ./arm plan site shoulder=1400 elbow=400
    every joint is known exactly
    to reach the goal:
      shoulder +899
      elbow +451
      shoulder +501
      elbow -51
    $ ./arm allow site "forearm against the rock"
    $ ./arm forbid site cradle shoulder=0..100 elbow=-50..0
    arm: refused: the arm may be in "cradle", at shoulder 0, elbow 0, drill 0

A zone is refused if the arm may be in it, anywhere in its ranges, and never for the sake of a waiting
goal. If it shuts that goal off, or blocks the recovery, `plan` and `resume` say so and exit with 3.
The goal goes on waiting, and after `allow`, `resume` carries on.

The rig also lists its added zones in simulator/zones. A journal that lacks one is refused like any
other old copy.

## Copy or restore a rig

A copy of a rig, by `cp -a` or `cp -al`, is a rig of its own, and moves only once its own simulator has
been started.

If you put back an old copy of controller/journal or simulator/truth that no longer fits the rest of
the rig, commands refuse it with exit code 1, and putting the latest file back mends that. To go back
to a copy of a whole rig, stop its simulator first. While one runs whose arm has moved on, `status` and
`plan` refuse those files, as `move` does.

## Options and exit codes

| Option | Of | Sets |
|-|-|-|
| `--save-every 250ms` | `move`, `recover`, `go`, `resume` | how often progress is saved |
| `--stride 25` | `recover`, `go`, `resume` | the most steps in one move |
| `--on-loss stop` | `simulate` | whether a joint will `stop` or `finish` its move if the controller dies |

The exit code is 3 if a move is unsafe, a goal can't be reached, a zone can't be added or a joint has
no sure way to its switch, 2 for a bad command line or description, and 1 for any other failure.

## Describe an arm

Positions are motor steps, within a billion of zero, and a range includes both ends. Each joint has
`limits`, a `switch` where it starts, and a `speed` of up to a million steps a second. An entry in
`forbidden` rules out every pose in which all the joints that it names are in their ranges.

## Limits

- A rig whose latest journal is lost or damaged can't be used again.
- A rig can't be simulated by a relative path that has 89 bytes or more, or that starts with `@`. Its
  absolute path works.
- Among very many zones, the simulator can't keep the top speed, and the controller may lose contact
  with it.
- The default stride holds an arm to about 1,000 steps a second, so give a faster one a longer
  `--stride`.
- A frozen controller stalls the arm, which outruns its speed once the controller wakes.
- A `go` that's waiting for the arm to stop hasn't saved its goal, so killing it then leaves the
  earlier one.
- While the waiting goal is shut off, plain `plan` only refuses that goal, and shows no recovery.
- If `forbid` is given no name, it takes the first range for one.

Planning is exhaustive, and has no time limit. The table gives the worst times for `plan` on seeds 0 to
29 of [test/mazes.py](test/mazes.py), whose arms have seven joints, and 100 random zones that each name
two. Most plans took under half a second, and none on 270 more seeds took over 4 seconds.

| To | Seconds | Seed |
|-|-|-|
| find a recovery | 3.7 | 25 |
| say that a wall blocks it | 0.9 | 1 |
| refuse a goal | 1.4 | 4 |
| find a route | 0.2 | 14 |

Some arms take much longer:
- A dense maze of several hundred zones can take 20 seconds or far more.
- A recovery's time and memory multiply with each joint that has to move aside, however few the zones
  are. Ten such joints took 8 seconds and 300 MB, and twenty had taken 14 GB when they were stopped
  after 30 seconds. Weighing the risks repeats that search about once for each joint that moves, or
  several times for each move where there's no room to spare.
- The search for the best route doubles or worse with each moving joint that zones of three or more
  joints tie together. A detour around one zone of sixteen joints took 1.5 seconds and 500 MB. Among
  twelve random zones, it took over a second on 2 of 60,000 arms, and at most 4 seconds.

## Older builds

A rig that an older build saved still opens, with these differences:
- Restart a running simulator after an upgrade that changes its messages. Until then, the controller
  loses contact with it, and nothing moves. If its build posts no notice of its moves, the other
  commands that read the journal exit with 1 too.
- Early builds didn't count the steps of the arm's last move. A copy of simulator/truth that one of
  them saved in mid-move is believed, until the journal has saved progress in a later move, or its end.
- A build with no simulator/zones didn't list the zones that it added. A journal that lacks one of them
  is refused only once the next `forbid` or `allow` has listed it.

Going back to a build from before `forbid` works only after every added zone has been taken away. Until
then, that build takes the journal for damaged.

## What is proved, and what is only tested

These rules are **proved** of the journal and the simulated arm, through any history of moves, goals,
saves, kills and changes of zones ([rehearsal.stet](src/rehearsal.stet)):
- Each joint is inside its range, and its recorded travel is no less than its real travel.
- The arm never hits a hard stop, or enters a zone that the journal has at the time. The description's
  zones are never lost or altered.
- Joints start out exact. A finished move widens no range and adds exactly its steps to the travel,
  so a known joint stays exact. A kill widens the range, and overstates the travel, by no more than
  the move's unconfirmed steps.
- The journal accepts every true report of a move, and the latest journal always matches the arm's
  moves. That it always has the zones of simulator/zones is only tested.
- A goal counts as reached only when every joint is truly there.
- If an earlier copy of the journal or of the arm's file is put back, it's either refused or keeps all
  of that true.
- Whichever journal is put back, the arm never enters a zone that `forbid` added and `allow` hasn't
  taken away.

That proof has no processes, files or socket in it. It supposes that a file is read back as it was
saved, that the arm is saved before it reports, and that one move stops before the next starts. Once
a copy of the arm's file has been accepted, it covers only the copies that are made from then on.

These rules are **proved** of the program's parts:
- The journal accepts a move if, and only if, every step of it is clear of the zones and hard stops
  from every pose in the ranges. A refusal gives a pose on the move's way, and what's hit there. No
  move changes a zone, the goal or another joint's record ([journal.stet](src/journal.stet)).
- The journal accepts a zone if, and only if, the arm can't be in it, and puts it last. It takes away
  just the added zone that's named. Nothing else in the journal changes. Once the rig has opened and
  the zone's words have been read, `forbid` has no other reason to refuse it.
- `forbid` and `allow` send no move, and save the journal once at most. When they succeed, the list in
  simulator/zones has been saved with just that journal's added zones. That they save just their
  change, and nothing after a refusal, is only tested.
- If a description is accepted, the arm has its joints, allows exactly the poses that it does, and
  starts in one of them. Reading the JSON itself is left to a library
  ([description.stet](src/description.stet)).
- The controller sends a move only after it has checked the journal against the arm, and the journal
  has accepted the move and been saved. It records a move's progress just as the arm reported it
  ([main.stet](src/main.stet)).
- No command prints a status or makes a plan until a journal has passed the checks for an old copy
  and for a lost zone. That it's the right journal, and is checked against this rig, is only tested.
- From an allowed pose, the simulator counts a collision exactly when a step hits a hard stop or one
  of the description's zones. It doesn't know of added zones. The reports that it works out give the
  steps that were taken, and whether the switch is closed.
- A recovery or a route is sent to the arm in pieces that are no longer than the stride.
- `go` and `resume` move nothing, and print nothing on standard output, until they've saved a goal.
  That goal is clear of the zones and hard stops, but that a route reaches it is only tested. They
  succeed only once the journal has every joint exactly at the goal, which is checked on every call.
- `plan` writes no file. It only reads them, and tries their locks.

The proofs don't cover the command line: that a move, a goal, a zone or a stride is the one that you
typed is only tested. Nor do they limit how long planning takes, or rule out a panic, which acts as a
kill.

These rules are **only tested:**
- The two processes, their files and their socket act as those proofs suppose. Tests inject kills,
  power cuts and disk faults into moves, recoveries and routes, and scripts send real SIGKILLs.
- Recovery makes as many joints certain as any safe moves could. The real `recover` is compared with a
  model that tries every sequence of steps, on arms of two or three joints. That includes small
  strides, a kill on the way, and mazes of up to about 150 zones.
- A kill during `recover` costs no joint its way unless it has warned. On those arms, each move that it
  makes, and each step that `plan` prints, is put to a model. No move is shorter than it has to be, and
  the warning comes exactly when a step is risky.
- A route is found whenever there is one, and is the best among twelve zones or fewer. It's compared
  with a model that tries every move, on arms of two to four joints. So are the zones that are said to
  close every way to a goal.
- Routes are shortened and warned of as recoveries are. If `plan` exited with 0, `resume` reaches the
  goal after kills with no warning, unless a zone that was added since is in the way. The real commands
  are killed on small random arms.
- A zone's words are read with their meaning, and `resume` reaches any waiting goal that the zones
  leave open. Random zones are put to the models on small random arms, where `recover` or `resume` then
  has to keep clear of them.
- A killed `forbid` or `allow` makes its change whole or not at all, under injected faults and real
  SIGKILLs.
- A printed explanation is true on those arms: its pose is on the straight way and hits what it names,
  and its zones close every way, with none to spare.
- Every valid description is accepted, and reaches both saved files with its meaning.
- Every command refuses a damaged file that it reads, and the controller refuses reports that stop
  short, go backward or come out of turn.
- A journal from another rig, or from a copy of this one that went another way, is refused. So is a
  simulator/truth that's behind the journal, by each command that reads the journal.
- A command moves only the arm of the rig that it names, among rigs that are copied by hard links or
  given each other's sockets.
- `status` and `plan` refuse files that are put back under a running simulator, unless its arm is in
  their ranges. They neither wait for a move nor slow it.

All else that's printed is only tested too. The tests are in src/ and test/, the slow models that they
use are in src/models/, and their helpers are in src/helpers/. To check everything, run
`stet prove --thorough`, and then `stet test --thorough --scripts`.

As it runs, the program **checks** each file's checksum, the journal against the arm's moves and steps
and the rig's added zones, and each report against what the journal already knows. It puts each planned
move to the same proved test as any other move.

The guarantees **stop** in these places:
- A journal that's edited and given a new checksum may be believed, or make a command panic.
- A goal isn't waiting until it has been saved, or after the arrival has been. A `go` that's killed
  just before the one leaves the earlier goal, and one that's killed just after the other leaves none.
- `truth` counts no collision with an added zone.
- If simulator/zones is removed or put back, a lost zone may go unnoticed.
- A false report that could have been true is believed.
