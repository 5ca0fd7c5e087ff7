// A slow model of what a kill during a move could cost, which shares no code with risk.stet.
import ../arm { Arm }
import ../motion { Motion, Move }
import ../range { Range }
import ./shifts

// Where a joint may be after one more step, or none if its switch has surely stopped it.
pub fn after_step(range: Range, motion: Motion, switch: Int) -> Range? {
  step = if motion.direction is :up { 1 } else { -1 }
  low = if motion.stops_at_switch and range.low == switch { range.low + 1 } else { range.low }
  high = if motion.stops_at_switch and range.high == switch { range.high - 1 } else { range.high }
  if low <= high { Range { low: low + step, high: high + step } } else { none }
}

// Whether a kill during this many steps of the move could leave a joint neither exact nor sure.
pub fn costs_a_way(arm: Arm, ranges: [Range], move: Move, steps: Int) -> Bool {
  var killed = copy ranges, moving = ranges[move.joint]
  for _ in 0..steps {
    moving = after_step(moving, move.motion, arm.joints[move.joint].switch) else break
    so_far = killed[move.joint]
    killed[move.joint] = Range {
      low: min(so_far.low, moving.low),
      high: max(so_far.high, moving.high),
    }
  }

  not shifts.sure_joints(arm, killed).has_all(shifts.sure_joints(arm, ranges))
}
