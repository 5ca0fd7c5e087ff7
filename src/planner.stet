// Puts moves in an order that makes every joint's position exact again.
//
// A joint is sure to find its switch once either end of its range has been shifted onto it, since
// the rest of the search stays inside that range. Every shift can be undone, and finding a switch
// only shrinks a range, so no choice here can spoil a later one: the nearest joint goes first.
//
// A plan is only a proposal. The journal tests each move before it's made.
import ./arm { Arm, Hazard }
import ./motion { Motion, Move }
import ./range { Range }
import ./search { Leg, Problem }

// The moves that find one joint's switch.
pub data Stage { joint: Size, moves: List<Move> }

// Why a joint can't be brought to its switch: what it might hit by heading straight there, and the
// zones that close every way around.
pub data Blockage { joint: Size, range: Range, straight: List<(Motion, Hazard)>, zones: List<Size> }

pub data Plan { stages: List<Stage>, blockages: List<Blockage> }

// The offsets that bring an end of a range to the switch. If the switch is inside the range, either
// end will do.
fn approaches(range: Range, switch: Int) -> List<Int> {
  if switch <= range.low { return [switch - range.low] }
  if switch >= range.high { return [switch - range.high] }
  [switch - range.high, switch - range.low]
}

fn homing(arm: Arm, ranges: [Range], joint: Size) -> Problem {
  Problem { arm, ranges, joint, goals: approaches(ranges[joint], arm.joints[joint].switch) }
}

fn uncertain_joints(ranges: [Range]) -> List<Size> {
  var joints = List<Size>()
  for joint, range in ranges {
    if not range.is_exact() { joints.push(joint) }
  }

  joints
}

fn nearest_homing(arm: Arm, ranges: [Range]) -> (Size, List<Leg>)? {
  var ways = List<(Size, List<Leg>)>()
  for joint in uncertain_joints(ranges) {
    if homing(arm, ranges, joint).solve() is :found(legs) { ways.push((joint, legs)) }
  }

  copy ways.min_by(((_, legs)) => search.length(legs))
}

// Shifts the ranges along the legs, and returns them as moves. An uncertain joint always stops at
// its switch, even if it's only moving aside, so that no chance to find it is lost.
fn follow(legs: [Leg], edit ranges: List<Range>) -> List<Move> {
  for leg in legs { ranges[leg.joint] = ranges[leg.joint].shifted(leg.offset) }

  legs.map(leg => Move {
    joint: leg.joint,
    motion: Motion.by(leg.offset, stops_at_switch: not ranges[leg.joint].is_exact()),
  })
}

fn explain(arm: Arm, ranges: [Range], joint: Size) -> Blockage {
  problem = homing(arm, ranges, joint)
  :enclosed(enclosure) = problem.solve() else panic("this joint has a way to its switch")
  straight = problem.goals.map(offset => {
    hazard = arm.hazard(Leg { joint, offset }.swept(ranges)) else panic("the straight way is clear")
    (Motion.by(offset), hazard)
  })

  Blockage { joint, range: ranges[joint], straight, zones: problem.needed_zones(enclosure) }
}

pub fn plan(arm: Arm, take ranges: List<Range>) -> Plan {
  require arm.hazard(ranges) is none

  var stages = List<Stage>()
  while nearest_homing(arm, ranges) is some((joint, approach)) {
    switch = arm.joints[joint].switch
    touching =
      ranges[joint].shifted(approach.sum(leg => if leg.joint == joint { leg.offset } else { 0 }))
    far_end = if touching.low == switch { touching.high } else { touching.low }
    legs = search.extended(approach, Leg { joint, offset: switch - far_end })
    stages.push(Stage { joint, moves: follow(legs, edit ranges) })
    ranges[joint] = Range.at(switch)
  }

  Plan { stages, blockages: uncertain_joints(ranges).map(joint => explain(arm, ranges, joint)) }
}
