// Carries out the planner's moves in small pieces, so that a kill during recovery widens a range by
// no more than one piece.
import io
import ./controller { Controller }
import ./journal { Unsafe }
import ./motion { Motion, Move }
import ./planner { Blockage, Plan }
import ./range { Range }
import ./report

// The most steps in one piece.
pub type Stride = Int where 1 <= it <= motion.max_steps

// Returns true as soon as the joint finds its switch.
fn creep(edit control: Controller, move: Move, stride: Stride) -> Bool {
  claim before Controller.perform(_, piece) { piece.motion.steps <= stride }

  var left = move.motion.steps
  loop {
    steps = min(left, stride)
    control.perform(Move { ..move, motion: Motion { ..move.motion, steps } }) catch Unsafe(_) {
      panic("the planner proposed an unsafe move, which wasn't made")
    }

    track = control.journal.tracks[move.joint]
    if move.motion.stops_at_switch and track.range() == Range.at(track.switch) { return true }
    left -= steps
    if left == 0 { return false }
  }
}

// Returns true as soon as any joint finds its switch, since the rest of the plan is then stale.
fn follow(edit control: Controller, plan: Plan, stride: Stride) -> Bool {
  for move in plan.stages.flat_map(stage => stage.moves) {
    io.write_stdout("{report.move_text(control.journal.arm, move)}\n")
    if creep(edit control, move, stride) {
      io.write_stdout("{control.journal.arm.joints[move.joint].name} is on its switch\n")
      return true
    }
  }

  false
}

// Returns an explanation for each joint that's still uncertain.
pub fn recover(edit control: Controller, stride: Stride) -> List<Blockage> {
  loop {
    plan = planner.plan(control.journal.arm, control.journal.ranges())
    if not follow(edit control, plan, stride) { return plan.blockages }
  }
}
