# Notes

## Open questions about the spec
- **What is a reference switch?** Here each joint has one, anywhere in its travel, and it's closed
  at exactly one position. It doesn't tell which side of it the joint is on.
- **Can a motor lose steps?** Here it can't. Only an interrupted move makes a position uncertain.
- **Does a joint stop when its controller dies?** The controller doesn't count on it, so an
  interrupted move's range runs from the last saved progress to the end of the move.
- **May recovery move a joint away from its switch?** Here it may, to clear the way for another.

## Rules that must always hold
1. Each joint really is inside the range that's reported for it, after any kill, even one during
   recovery.
2. A move is made only if it's safe wherever in those ranges the joints are, all along its way.
3. Recorded lifetime travel is never less than a joint has really traveled.
4. The arm never makes a move that the journal hasn't saved first.
5. Recovery ends with every joint known exactly, unless there's no safe way, and then it says why.
6. A journal that's damaged is refused, and never guessed at.
