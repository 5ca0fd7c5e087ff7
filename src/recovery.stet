// Carries out the planner's moves in small pieces, so that a kill during recovery widens a range by
// no more than one piece. Where a whole stride would be risky, the pieces are shorter.
import io
import ./controller { Controller }
import ./journal { Unsafe }
import ./motion { Move }
import ./planner { Blockage, Plan }
import ./range { Range }
import ./report
import ./risk { Lookout, Stride }

// Returns true as soon as the joint finds its switch.
fn creep(edit control: Controller, move: Move, stride: Stride) -> Bool {
  claim before Controller.perform(_, piece) { piece.motion.steps <= stride }

  var left = move.motion.steps
  loop {
    steps = min(left, stride)
    control.perform(move.with_steps(steps)) catch Unsafe(_) {
      panic("the planner proposed an unsafe move, which wasn't made")
    }

    track = control.journal.tracks[move.joint]
    if move.motion.stops_at_switch and track.range() == Range.at(track.switch) { return true }
    left -= steps
    if left == 0 { return false }
  }
}

// Returns true as soon as any joint finds its switch, since the rest of the plan is then stale.
fn follow(edit control: Controller, plan: Plan, stride: Stride, edit has_warned: Bool) -> Bool {
  claim before Controller.perform(_, piece) { piece.motion.steps <= stride }

  arm = copy control.journal.arm
  var lookout = Lookout.new(arm, plan.blockages)
  for move in plan.stages.flat_map(stage => stage.moves) {
    safe_stride = lookout.safe_stride(control.journal.ranges(), move, stride)
    if safe_stride is none and not has_warned {
      io.write_stdout(report.kill_warning)
      has_warned = true
    }

    io.write_stdout("{report.move_text(arm, move)}\n")
    if creep(edit control, move, safe_stride else 1) {
      io.write_stdout("{arm.joints[move.joint].name} is on its switch\n")
      return true
    }
  }

  false
}

// Returns an explanation for each joint that's still uncertain.
pub fn recover(edit control: Controller, stride: Stride) -> List<Blockage> {
  var has_warned = false
  loop {
    plan = planner.plan(control.journal.arm, control.journal.ranges())
    if not follow(edit control, plan, stride, edit has_warned) { return plan.blockages }
  }
}
