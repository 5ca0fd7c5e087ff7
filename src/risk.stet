// What a kill during a planned move could cost.
//
// A move is risky if a kill during it could leave a joint that was exact, or had a sure way to its
// switch, with neither. The worst kill leaves the moving joint anywhere in the move's sweep. Two
// ranges that can safely be shifted onto each other leave the same ways open, so all along a
// straight way, the risk depends only on how wide the sweep is.
import ./arm { Arm }
import ./motion { Move }
import ./planner { Blockage, Plan }
import ./range { Range }

// The most steps in one piece of a planned move.
pub type Stride = Int where 1 <= it <= motion.max_steps

// At a joint's last move, a range of `harmless_width` would have cost nothing. The moves since then
// were safe with the joint anywhere in `clear`. So a range that's no wider than either could have
// come along too, and still costs nothing. That saves a search at each turn of a long way.
data Room { harmless_width: Int, clear: Range }

// Weighs the moves of one plan or route, which it has to be given in order.
pub type Lookout { arm: read Arm, blocked: List<Size>, rooms: List<Room> }

pub fn Lookout.new(arm: Arm, blockages: [Blockage]) -> Lookout {
  Lookout {
    arm,
    blocked: blockages.map(blockage => blockage.joint),
    rooms: arm.joints.map(joint => Room { harmless_width: 0, clear: joint.limits }),
  }
}

fn Lookout.swept(self, ranges: [Range], move: Move) -> List<Range> {
  var swept = copy ranges
  swept[move.joint] = move.motion.sweep(ranges[move.joint], @arm.joints[move.joint].switch)
  swept
}

fn Lookout.is_risky(edit self, ranges: [Range], move: Move) -> Bool {
  killed = @swept(ranges, move)
  width = killed[move.joint].width()
  if width <= max(ranges[move.joint].width(), @rooms[move.joint].harmless_width) { return false }
  if not planner.keeps_ways(@arm, killed, widened: move.joint, blocked: @blocked) { return true }
  @rooms[move.joint].harmless_width = width
  false
}

// Returns the most steps of the plan's next move, up to the stride, that aren't risky when they're
// taken at once. That's none if even one step is risky.
pub fn Lookout.safe_stride(edit self, ranges: [Range], move: Move, stride: Stride) -> Stride? {
  swept = @swept(ranges, move)
  for joint, edit room in @rooms {
    if joint == move.joint {
      room = Room {
        harmless_width: min(room.harmless_width, room.clear.width()),
        clear: @arm.joints[joint].limits,
      }
    } else {
      room.clear = @arm.clear_part(room.clear, swept, joint)
    }
  }

  var safe = 0, risky = min(move.motion.steps, stride)
  if not @is_risky(ranges, move.with_steps(risky)) { return stride }
  while risky - safe > 1 {
    steps = (safe + risky) / 2
    if @is_risky(ranges, move.with_steps(steps)) { risky = steps } else { safe = steps }
  }

  Stride.of(safe)
}

// Whether even one step is risky, somewhere in a plan that was made from these ranges.
pub fn has_risky_step(arm: Arm, take ranges: List<Range>, plan: Plan) -> Bool {
  var lookout = Lookout.new(arm, plan.blockages)
  for stage in plan.stages {
    for move in stage.moves {
      if lookout.safe_stride(ranges, move, stride: 1) is none { return true }

      // The plan supposes that a joint that only moves aside gets past its switch.
      from = ranges[move.joint]
      ranges[move.joint] = move.motion.destination(from, arm.joints[move.joint].switch)
        else from.shifted(move.motion.offset())
    }

    if stage.is_sure {
      ranges[stage.joint] = Range.at(arm.joints[stage.joint].switch)
    }
  }

  false
}

// Whether even one step is risky, somewhere on a route that starts from these exact ranges.
pub fn is_route_risky(arm: Arm, take ranges: List<Range>, route: [Move]) -> Bool {
  var lookout = Lookout.new(arm, blockages: [])
  for move in route {
    if lookout.safe_stride(ranges, move, stride: 1) is none { return true }
    ranges[move.joint] = ranges[move.joint].shifted(move.motion.offset())
  }

  false
}
