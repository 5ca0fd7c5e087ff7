# Notes

## Rules that must always hold
1. Each joint really is inside the range that's reported for it. That holds after any kill, even one
   during recovery, and whichever saved copy of the arm's file is put back and accepted.
2. A move is made only if it's safe wherever in those ranges the joints are, all along its way.
3. Recorded lifetime travel is never less than a joint has really traveled.
4. The arm never makes a move that the journal hasn't saved first.
5. A command moves only the arm of the rig that it names, and prints only that arm's ranges.
6. Nothing moves, and no range or plan is printed, on the word of a journal that's damaged, is another
   rig's, or is an old copy that the arm has moved on from. It's refused, and never guessed at.
7. Recovery makes as many joints certain as any safe moves could, and says why the others have no
   safe way.
8. Unless `recover` has warned, killing it never leaves a joint without a safe way that it had.
9. A route is found whenever there is one. With at most twelve zones, it has the least travel and
   then the fewest moves. In a tie, the first move that differs decides: the earlier joint, then the
   longer move, then the upward one.
10. A goal that's refused moves nothing, prints nothing on standard output, and leaves any earlier
    goal waiting. One that's accepted waits until `go` replaces it, or until `go` or `resume` arrives.
    They exit with 0 only when every joint is truly there.
11. If `plan` exited with 0 for a goal, and `go` or `resume` is killed on its way there without having
    warned, an undisturbed `resume` reaches that same goal. The one exception is a zone that `forbid`
    has added since, for as long as it shuts the goal off or blocks the recovery.
12. `forbid` and `allow` never move a joint, or change a range or the travel. A refused one changes no
    zone, and a killed one leaves a rig that opens, with the change made whole or not at all.
13. The description's own zones are never lost or altered.
14. No move risks a zone that `forbid` added with exit 0, until `allow` takes it away. A journal that
    lacks that zone is refused, even when simulator/truth is put back with it.

## Other rules that a user would notice

### The arm and its moves
- An arm may have any number of joints. Each has one switch, anywhere in its travel, which is closed
  at exactly one position and doesn't tell which side of it the joint is on.
- A motor loses no steps, so only an interrupted move makes a position uncertain. Its range runs from
  the last saved progress to the end of the move, whatever `--on-loss` says.
- `move` goes up or down from wherever the joint is, even if that's uncertain. It passes over the
  switch without reading it, and makes a joint exact only by ending there.
- An unfinished move counts in full toward lifetime travel. If it then stops early at its switch, and
  that's saved, the steps that it didn't take come off again.
- A move is left unfinished by Ctrl-C or SIGTERM as by any other kill, by ten seconds of silence from
  the simulator, and by a report that can't be true or comes out of turn.
- Nobody can tell the journal a position by hand. A rig that's blocked is replaced by a new one,
  unless `allow` opens a way.

### Recovery
- Recovery moves a known joint, or moves a joint away from its switch, only to clear the way. It leaves
  a known joint there. It keeps no margin from a zone, so put any clearance in the description.
- A joint that may be on either side of its switch, with no room for a whole search, still looks as
  far as it safely can each way. So `recover` may succeed where `plan` exited with 3.
- A kill during recovery can widen a range by one stride. That may use up all the room that a way
  had to spare, so that the next `recover` warns. It may also shorten a look that wasn't sure.
- Recovery plans again whenever a joint finds its switch, and `go` plans its route from where that
  really ended. So the moves and the warnings may differ from those that `plan` printed.
- A warning is printed just above the first move that has a risky step, and only such moves go a step
  at a time. `go` may print both its recovery's warning and its route's.

### Goals and zones
- A position in a goal is digits, with or without a sign. One of any length past a hard stop exits
  with 3.
- A new goal takes nothing from the one that it replaces. A `go` that can't reach the simulator leaves
  the earlier one waiting.
- `go` prints one status table, at its end. If its recovery is blocked, it ends as `recover` does.
- A damaged or mismatched rig is reported before a mistake in a goal or a zone, as a busy rig is, and a
  mistake in a goal before what it hits. A refused goal, or `no goal is waiting`, is reported even with
  no simulator running.
- `forbid` says nothing when its zone covers a switch, closes a joint's way to one or shuts off a goal.
- Zones' names are compared exactly, so case and spaces count.

### Rigs and their files
- A rig keeps the description that it was made from. `init` never replaces a folder, and refuses an arm
  whose starting pose is forbidden, or a zone that's wholly outside its limits.
- A rig has one controller and one simulator at a time. Another waits a second, and then gives up. A new
  controller waits for as long as the arm takes to stop. `status`, `plan` and `truth` work at any time,
  and need no running simulator.
- Every command that reads the journal, even `allow`, exits with 1 unless the journal matches the moves
  that the arm has received, has counted on no more steps of the last one than the arm has taken, and
  has every added zone with the same ranges. So a journal from during the last move is accepted, and so
  is an arm that's at or beyond the saved progress, which narrows no range.
- A journal that's put back and accepted brings its own goal, and any zone of its own that has been
  taken away. A copy of a whole rig shares journals with the original until either one moves or gains
  a zone.
- A damaged simulator/zones stops every command that reads the journal.
- A damaged or missing simulator/truth stops `status`, `plan`, `forbid` and `allow`. The commands that
  move ask the simulator, which reads that file only as it starts. If none is running, `go` and
  `resume` read the file too.
- `status`, `plan`, `forbid` and `allow` check the journal against a running simulator by the notice
  that it keeps in its folder, so they don't wait for one that's busy or frozen. If that notice has
  been removed or replaced, they exit with 1 after three seconds, until the simulator's next move or
  its restart.
- `truth` prints the simulator's file, even if that was put back under a running simulator.
