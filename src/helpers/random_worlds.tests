// Small random arms, in states that real moves and kills lead to.
import random
import ../arm { Arm, Joint, Zone }
import ../journal { Journal, Unsafe }
import ../mechanism { Mechanism }
import ../motion { Motion, Move }
import ../range { Range }

const travel = Range { low: 0, high: 8 }

fn random_span(edit rng: random.Rng) -> Range {
  if rng.below(4) == 0 { return travel }
  low = rng.below(11) - 2
  Range { low, high: low + rng.below(6) }
}

fn random_arm(edit rng: random.Rng) -> Arm {
  joints = List.filled_by(2 + rng.below(2), index => Joint {
    name: "j{index}",
    limits: travel,
    switch: rng.below(9),
    speed: 100,
  })

  var zones = List<Zone>()
  for index in 0..rng.below(12) {
    spans = joints.map(_ => random_span(edit rng))
    if any joint, span in spans { not span.has(joints[joint].switch) } {
      zones.push(Zone { name: "z{index}", spans })
    }
  }

  Arm { joints, zones }
}

pub data World { journal: Journal, mechanism: Mechanism }

// Runs a move for at most this many steps, and returns how many it took.
fn World.drive(edit self, move: Move, max_steps: Int) -> Int {
  @journal.check_moves(@mechanism.tally, @mechanism.last_taken) catch _ {
    panic("this journal is the latest")
  }

  @journal.settle_doubt(@mechanism.tally)
  @journal.begin(move)
  @mechanism.receive(move)
  var taken = 0
  while taken < max_steps and not @mechanism.motors[move.joint].has_finished(move.motion, taken) {
    expect @mechanism.step(move) is none
    taken += 1
  }

  taken
}

// Returns whether the joint found its switch.
pub fn World.complete(edit self, move: Move) -> Bool {
  taken = @drive(move, move.motion.steps)
  is_on_switch = @mechanism.motors[move.joint].is_on_switch()
  @journal.finish(move.joint, taken, is_on_switch)
  is_on_switch and move.motion.stops_at_switch
}

// An arm that has wandered, and had some of its last moves interrupted.
pub fn random_world(seed: u64) -> World {
  var rng = random.new(seed)
  arm = random_arm(edit rng)
  var world = World { journal: Journal.new(arm), mechanism: Mechanism.new(arm) }
  for turn in 0..60 {
    move = Move { joint: rng.below(arm.joints.size), motion: Motion.by(rng.below(13) - 6) }
    if turn < 50 {
      _ = world.complete(move) catch Unsafe(_) { continue }
    } else {
      _ = world.drive(move, max_steps: rng.below(7)) catch Unsafe(_) { continue }
    }
  }

  world
}

// Makes the moves, and interrupts one more of each joint's.
fn walked(arm: Arm, moves: [Move], interrupted: [(Move, Int)]) -> World {
  var world = World { journal: Journal.new(arm), mechanism: Mechanism.new(arm) }
  for move in moves { _ = world.complete(move) }
  for (move, taken) in interrupted { _ = world.drive(move, max_steps: taken) }

  world
}

// An arm that has come a winding way among dozens of small zones, so that a search has to heed more
// than a few. The way is chosen first, and a zone is kept only if it isn't in the way.
pub fn random_maze(seed: u64) -> World {
  var rng = random.new(seed)
  (joint_count, size) = if rng.below(4) == 0 { (3, 8) } else { (2, 24) }
  limits = Range { low: 0, high: size }
  joints = List.filled_by(joint_count, index => {
    Joint { name: "j{index}", limits, switch: rng.below(size + 1), speed: 100 }
  })

  var pose = joints.map(joint => Int(joint.switch)), moves = List<Move>()
  for turn in 0..2 + rng.below(10) {
    joint = turn % joint_count
    goal = rng.below(size + 1)
    moves.push(Move { joint, motion: Motion.by(goal - pose[joint]) })
    pose[joint] = goal
  }

  interrupted = List.filled_by(joint_count, joint => {
    goal = (pose[joint] + rng.below(5) - 2).clamp(0, size)
    (Move { joint, motion: Motion.by(goal - pose[joint]) }, rng.below(3))
  })

  var arm = Arm { joints, zones: [] }
  for index in 0..40 + rng.below(120) {
    spans = joints.map(_ => {
      low = rng.below(size + 1)
      Range { low, high: low + rng.below(3) }
    })

    zone = Zone { name: "z{index}", spans }
    _ = walked(Arm { joints, zones: [zone] }, moves, interrupted) catch Unsafe(_) { continue }
    arm.zones.push(zone)
  }

  walked(arm, moves, interrupted)
}
