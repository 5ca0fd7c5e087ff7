// Puts moves in an order that makes every joint's position exact again.
//
// A joint is sure to find its switch once either end of its range has been shifted onto it, since
// the rest of the search stays inside that range. Every shift can be undone, and finding a switch
// only shrinks a range, so no choice here can spoil a later one: the nearest joint goes first.
//
// A plan is only a proposal. The journal tests each move before it's made.
import ./arm { Arm, Hazard }
import ./motion { Motion, Move }
import ./range { Range }
import ./search { Problem }
import ./way { Leg }

// The moves that look for one joint's switch. Later stages suppose that it was found if this one
// `is_sure`, and otherwise that it wasn't.
pub data Stage { joint: Size, moves: List<Move>, is_sure: Bool = true }

// Why a joint can't be sure to reach its switch: what it might hit by heading straight there, and
// the zones that close every way around.
pub data Blockage { joint: Size, range: Range, straight: List<(Motion, Hazard)>, zones: List<Size> }

// The joints would be in the ranges of `ending` once every stage was done.
pub data Plan { stages: List<Stage>, blockages: List<Blockage>, ending: List<Range> }

// The offsets that bring an end of a range to the switch. If the switch is inside the range, either
// end will do.
fn approaches(range: Range, switch: Int) -> List<Int> {
  if switch <= range.low { return [switch - range.low] }
  if switch >= range.high { return [switch - range.high] }
  [switch - range.high, switch - range.low]
}

fn homing(arm: Arm, ranges: [Range], joint: Size) -> Problem {
  Problem { arm, ranges, joint, goals: approaches(ranges[joint], arm.joints[joint].switch) }
}

fn uncertain_joints(ranges: [Range]) -> List<Size> {
  var joints = List<Size>()
  for joint, range in ranges {
    if not range.is_exact() { joints.push(joint) }
  }

  joints
}

fn nearest_homing(arm: Arm, ranges: [Range], joints: [Size]) -> (Size, List<Leg>)? {
  search.solve_nearest(joints.map(joint => homing(arm, ranges, joint)))
}

// Shifts the ranges along the legs, and returns them as moves. An uncertain joint always stops at
// its switch, even if it's only moving aside, so that no chance to find it is lost.
fn follow(legs: [Leg], edit ranges: List<Range>) -> List<Move> {
  for leg in legs { ranges[leg.joint] = ranges[leg.joint].shifted(leg.offset) }

  legs.map(leg => Move {
    joint: leg.joint,
    motion: Motion.by(leg.offset, stops_at_switch: not ranges[leg.joint].is_exact()),
  })
}

fn explain(arm: Arm, ranges: [Range], joint: Size) -> Blockage {
  problem = homing(arm, ranges, joint)
  :enclosed(enclosure) = problem.solve() else panic("this joint has a way to its switch")
  straight = problem.goals.map(offset => {
    hazard = arm.hazard(Leg { joint, offset }.swept(ranges)) else panic("the straight way is clear")
    (Motion.by(offset), hazard)
  })

  Blockage { joint, range: ranges[joint], straight, zones: problem.needed_zones(enclosure) }
}

// Takes one end of the joint's range to its switch, and then the other.
fn sure_stage(joint: Size, switch: Int, approach: [Leg], edit ranges: List<Range>) -> Stage {
  shift = approach.filter(leg => leg.joint == joint).sum(leg => leg.offset)
  touching = ranges[joint].shifted(shift)
  far_end = if touching.low == switch { touching.high } else { touching.low }
  moves = follow(way.extended(copy approach, Leg { joint, offset: switch - far_end }), edit ranges)
  ranges[joint] = Range.at(switch)
  Stage { joint, moves }
}

// A joint whose range has the switch inside it may be close enough to find it, even though there's
// no room for a whole search. So it goes as far as it safely can, each way.
fn hopeful_stage(arm: Arm, joint: Size, edit ranges: List<Range>) -> Stage {
  switch = arm.joints[joint].switch
  down = search.as_far_as_possible(arm, ranges, joint, toward: switch - ranges[joint].high)
  var moves = follow(down, edit ranges)
  up = search.as_far_as_possible(arm, ranges, joint, toward: switch - ranges[joint].low)
  moves += follow(up, edit ranges)

  // With no room at all, a move of no steps still reads the switch.
  if moves.is_empty() {
    moves.push(Move { joint, motion: Motion.by(0, stops_at_switch: true) })
  }

  Stage { joint, moves, is_sure: false }
}

pub fn plan(arm: Arm, take ranges: List<Range>) -> Plan {
  require arm.hazard(ranges) is none

  var stages = List<Stage>()
  while nearest_homing(arm, ranges, uncertain_joints(ranges)) is some((joint, approach)) {
    stages.push(sure_stage(joint, arm.joints[joint].switch, approach, edit ranges))
  }

  blocked = uncertain_joints(ranges)
  for joint in blocked {
    if ranges[joint].has(arm.joints[joint].switch) {
      stages.push(hopeful_stage(arm, joint, edit ranges))
    }
  }

  Plan { stages, blockages: blocked.map(joint => explain(arm, ranges, joint)), ending: ranges }
}

// Whether every joint that wasn't `blocked` is still exact, or has a sure way to its switch, now
// that one joint's range is wider.
pub fn keeps_ways(arm: Arm, take ranges: List<Range>, widened: Size, blocked: [Size]) -> Bool {
  // Once that joint has found its switch, its width has cost the others nothing.
  while not ranges[widened].is_exact() {
    waiting = uncertain_joints(ranges).filter(joint => not blocked.has(joint))
    (joint, approach) = nearest_homing(arm, ranges, waiting) else return waiting.is_empty()
    _ = sure_stage(joint, arm.joints[joint].switch, approach, edit ranges)
  }

  true
}
