# Notes

## Rules that must always hold
1. Each joint really is inside the range that's reported for it, after any kill, even one during
   recovery.
2. A move is made only if it's safe wherever in those ranges the joints are, all along its way.
3. Recorded lifetime travel is never less than a joint has really traveled.
4. The arm never makes a move that the journal hasn't saved first.
5. Recovery ends with every joint known exactly, unless there's no safe way, and then it says why.
6. A journal that's damaged is refused, and never guessed at.
7. Nothing moves, and no range or plan is printed, on the word of another rig's journal, or of an old
   copy that the arm has moved on from.
8. Unless `recover` has warned, killing it never leaves a joint without a safe way that it had.
9. Recovery makes as many joints certain as any safe moves could.
10. Whichever saved copy of the arm's file is put back, it's refused, or else every joint is inside
    its reported range.
11. `go` and `resume` exit with 0 only when every joint is truly at the goal.
12. If `plan` exited with 0 for a goal, and `go` or `resume` is killed on its way there without having
    warned, an undisturbed `resume` reaches that same goal. The one exception is a zone that `forbid`
    has added since, for as long as it shuts the goal off or blocks the recovery.
13. A route is found whenever there is one. With at most twelve zones, it has the least travel and
    then the fewest moves. In a tie, the first move that differs decides: the earlier joint, then the
    longer move, then the upward one.
14. A goal that's refused moves nothing, prints nothing on standard output, and leaves any earlier
    goal waiting. One that's accepted waits until `go` or `resume` arrives, or `go` replaces it.
15. A refused `forbid` or `allow` changes no zone. A killed one leaves a rig that opens, with the
    change made whole or not at all.
16. Neither `forbid` nor `allow` moves a joint, or changes a range or the travel.
17. The description's own zones are never lost or altered.
18. No move risks a zone that `forbid` added with exit 0, until `allow` takes it away. A journal that
    lacks that zone is refused, even when simulator/truth is put back with it.
19. A command moves only the arm of the rig that it names, and no printed range leaves out where that
    arm is.

## Other rules that a user would notice
- Each joint has one switch, anywhere in its travel. It's closed at exactly one position, and doesn't
  tell which side of it the joint is on.
- A motor loses no steps. Only an interrupted move makes a position uncertain.
- The controller doesn't count on a joint stopping when it dies, so an interrupted move's range runs
  from the last saved progress to the end of the move.
- The arm remembers its rig's id, a count of the moves it has received, the last of them and how far
  that got. They serve only to notice the wrong file, and no range narrows because of them.
- There's no limit on the number of joints, or on the search.
- `move` takes steps up or down from wherever the joint is, and works on an uncertain joint too.
- A `move` passes over the switch without reading it. It makes a joint exact only by ending there.
- An unfinished move counts in full toward lifetime travel. If it then stops early at its switch, and
  that's saved, the steps that it didn't take come off again.
- Recovery may move a joint away from its switch, to clear the way for another.
- Recovery moves a known joint only to clear the way, and leaves it there. It keeps no margin from a
  zone, so put any clearance in the description.
- Recovery finds the switches that it can, even if another joint is blocked.
- A joint that may be on either side of its switch, with no room for a whole search, still looks as
  far as it safely can each way. So `recover` may succeed where `plan` exited with 3.
- A kill during recovery can widen a range by one stride. That may use up all the room that a way
  had to spare, so that the next `recover` warns. It may also shorten a look that wasn't sure.
- `recover` prints its warning just above the line of the first planned move that has a risky step.
- `recover` plans again whenever a joint finds its switch. If one does so sooner than `plan` supposed,
  the moves that follow may differ, and so may whether there's a warning.
- A goal waits from the moment that it's saved, which is before its first move. A `go` that's killed
  sooner, or that can't reach the simulator, leaves the earlier goal waiting.
- A goal that would be refused, or `no goal is waiting`, is reported even with no simulator running.
  A damaged or mismatched rig is reported first, and a mistake in the goal before what it hits.
- A whole number is digits, with or without a sign. One of any length past a hard stop exits with 3.
- A new goal takes nothing from the one that it replaces. An unnamed joint's goal is where it is now.
- `go` plans its route from where its recovery really ended, which may not be where `plan` supposed.
- `go` prints the route's warning just above the first move that has a risky step, and only such moves
  go a step at a time. Its recovery has a warning of its own, so it may print both.
- `go` prints one status table, at its end. If its recovery is blocked, it ends as `recover` does.
- The goal is kept in the journal, so a copy that's put back and accepted brings its own goal.
- `forbid` exits with 3 if any pose in the ranges is in the zone, wherever the arm really is.
- Otherwise a zone may cover the switches, close a joint's way to its own, or shut off a waiting goal.
  `forbid` says nothing of that. `plan`, `recover` and `resume` then say why.
- `forbid` and `allow` report a damaged, mismatched or busy rig first, and then a mistake in the zone.
- Zones' names are compared exactly, so case and spaces count.
- Every command that reads the journal exits with 1 if it lacks an added zone, even `allow`, or if
  simulator/zones is damaged. A zone of the same name with other ranges isn't the same zone.
- A journal that's put back and accepted brings back any zone of its own that has been taken away.
- A build from before `forbid` takes a journal for damaged while it has added zones. Zones that were
  added by a build with no simulator/zones are held to from the next `forbid` or `allow` that's made.
- Nobody can tell the journal a position by hand. A rig that's blocked is replaced by a new one,
  unless `allow` opens a way.
- Every command that reads the journal exits with 1 if it doesn't match the moves that the arm has
  received, or has counted on more steps of the last one than the arm has taken. Putting the latest
  file back mends that. A journal from during the last move is still accepted, and so is an arm
  that's at or beyond the saved progress.
- A rig from a build that didn't count those steps still opens. Its arm's steps are checked once the
  journal has saved progress in its next move, or that move's end.
- `status` and `plan` read those moves from simulator/truth, so they fail if it's damaged or missing.
  The commands that move ask the simulator, which reads that file only as it starts. If none is
  running, `go` and `resume` read the file too. `forbid` and `allow` always read it.
- `status`, `plan`, `forbid` and `allow` also check the journal against a simulator that's running, by
  the notice that it keeps in its folder, so they don't wait for one that's busy or frozen. If that
  notice has been removed or replaced, they exit with 1 after three seconds, until the simulator's
  next move or its restart.
- `truth` prints the simulator's file, even if that was put back under a running simulator.
- A copy of a whole rig is a rig too, even one of hard links, and needs a simulator of its own. It
  shares journals with the original until either one moves or gains a zone.
- A simulator has to be restarted after an upgrade that changes its messages. Until then, the
  controller loses contact with it, and nothing moves. If it keeps no notice, the other commands that
  read the journal exit with 1 too.
- A rig keeps the description that it was made from, and `init` never replaces a folder.
- `init` refuses an arm whose starting pose is forbidden, and a zone that's wholly outside its limits.
- A rig has one controller and one simulator at a time. Another waits a second, and then gives up.
  `status`, `plan` and `truth` work at any time, and need no running simulator.
- A new controller waits for as long as the arm takes to stop. During a move, it gives up after ten
  seconds of silence, and leaves the move unfinished.
- A report that can't be true, or that comes out of turn, ends the command and leaves the move
  unfinished.
- Ctrl-C and SIGTERM are kills like any other.
