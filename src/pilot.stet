// Carries out the moves of a recovery or a route in small pieces, so that a kill widens a range by
// no more than one piece. Where a whole stride would be risky, the pieces are shorter.
import io
import ./controller { Controller }
import ./journal { Unsafe }
import ./motion { Move }
import ./planner { Blockage }
import ./range { Range }
import ./report
import ./risk { Lookout, Stride }
import ./route

// Returns true as soon as the joint finds its switch.
fn creep(edit control: Controller, move: Move, stride: Stride) -> Bool {
  claim before Controller.perform(_, piece) { piece.motion.steps <= stride }

  var left = move.motion.steps
  loop {
    steps = min(left, stride)
    control.perform(move.with_steps(steps)) catch Unsafe(_) {
      panic("the planner proposed an unsafe move, which wasn't made")
    }

    track = control.journal.tracks[move.joint]
    if move.motion.stops_at_switch and track.range() == Range.at(track.switch) { return true }
    left -= steps
    if left == 0 { return false }
  }
}

// Returns true as soon as any joint finds its switch, since the rest of the moves are then stale.
// The warning is used up once it's printed.
fn follow(
  edit control: Controller,
  moves: [Move],
  blockages: [Blockage],
  stride: Stride,
  edit warning: Text?,
) -> Bool {
  claim before Controller.perform(_, piece) { piece.motion.steps <= stride }

  arm = copy control.journal.arm
  var lookout = Lookout.new(arm, blockages)
  for move in moves {
    safe_stride = lookout.safe_stride(control.journal.ranges(), move, stride)
    if safe_stride is none and warning.take() is some(text) { io.write_stdout(text) }

    io.write_stdout("{report.move_text(arm, move)}\n")
    if creep(edit control, move, safe_stride else 1) {
      io.write_stdout("{arm.joints[move.joint].name} is on its switch\n")
      return true
    }
  }

  false
}

// Returns an explanation for each joint that's still uncertain.
pub fn recover(edit control: Controller, stride: Stride) -> List<Blockage> {
  var warning: Text? = report.recovery_warning
  loop {
    plan = planner.plan(control.journal.arm, control.journal.ranges())
    moves = plan.stages.flat_map(stage => stage.moves)
    if not follow(edit control, moves, plan.blockages, stride, edit warning) {
      return plan.blockages
    }
  }
}

// Takes the route to the goal. Every joint has to be exact.
pub fn travel(edit control: Controller, goal: [Int], stride: Stride) {
  var warning: Text? = report.route_warning
  moves = route.plan(control.journal.arm, control.journal.ranges(), goal)
  _ = follow(edit control, moves, [], stride, edit warning)
}
