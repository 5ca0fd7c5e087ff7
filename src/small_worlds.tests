// Compares the planner with a model that tries every sequence of single steps, on small random
// arms.
import random
import ./arm { Arm, Joint, Zone }
import ./journal { Journal, Unsafe }
import ./mechanism { Mechanism }
import ./motion { Motion, Move }
import ./planner
import ./range { Range }

// One joint in the model: where it really is, and where it might be.
data Belief { truth: Int, low: Int, high: Int }

fn is_clear(arm: Arm, beliefs: [Belief]) -> Bool {
  for index, joint in arm.joints {
    if beliefs[index].low < joint.limits.low or beliefs[index].high > joint.limits.high {
      return false
    }
  }

  every zone in arm.zones {
    any index, span in zone.spans {
      beliefs[index].high < span.low or beliefs[index].low > span.high
    }
  }
}

fn Belief.after_reading(self, switch: Int) -> Belief {
  if @truth == switch { return Belief { truth: switch, low: switch, high: switch } }
  Belief {
    truth: @truth,
    low: if @low == switch { @low + 1 } else { @low },
    high: if @high == switch { @high - 1 } else { @high },
  }
}

// The most joints that any safe sequence of steps makes certain.
fn most_certain(arm: Arm, start: [Belief]) -> Int {
  var seen = Set<List<Belief>>(), waiting: List<List<Belief>> = [copy start], most = 0
  while waiting.pop() is some(unread) {
    beliefs =
      List.filled_by(unread.size, joint => unread[joint].after_reading(arm.joints[joint].switch))
    if not is_clear(arm, unread) or not seen.add(beliefs) { continue }
    most = max(most, beliefs.count(belief => belief.low == belief.high))
    if most == beliefs.size { break }
    for joint, belief in beliefs {
      for step in [-1, 1] {
        var next = copy beliefs
        next[joint] = Belief {
          truth: belief.truth + step,
          low: belief.low + step,
          high: belief.high + step,
        }

        waiting.push(next)
      }
    }
  }

  most
}

const travel = Range { low: 0, high: 8 }

fn random_span(edit rng: random.Rng) -> Range {
  if rng.below(4) == 0 { return travel }
  low = rng.below(11) - 2
  Range { low, high: low + rng.below(6) }
}

fn random_arm(edit rng: random.Rng) -> Arm {
  joints = List.filled_by(2 + rng.below(2), index => Joint {
    name: "j{index}",
    limits: travel,
    switch: rng.below(9),
    speed: 1,
  })

  var zones = List<Zone>()
  for index in 0..rng.below(12) {
    spans = joints.map(_ => random_span(edit rng))
    if any joint, span in spans { not span.has(joints[joint].switch) } {
      zones.push(Zone { name: "z{index}", spans })
    }
  }

  Arm { joints, zones }
}

data World { journal: Journal, mechanism: Mechanism }

// Runs a move for at most this many steps, and returns how many it took.
fn World.drive(edit self, move: Move, max_steps: Int) -> Int {
  @journal.begin(move)
  var taken = 0
  while taken < max_steps and not @mechanism.motors[move.joint].has_finished(move.motion, taken) {
    expect @mechanism.step(move) is none
    taken += 1
  }

  taken
}

// Returns whether the joint found its switch.
fn World.complete(edit self, move: Move) -> Bool {
  taken = @drive(move, move.motion.steps)
  is_on_switch = @mechanism.motors[move.joint].is_on_switch()
  @journal.finish(move.joint, taken, is_on_switch)
  is_on_switch and move.motion.stops_at_switch
}

// An arm that has wandered, and had some of its last moves interrupted.
fn random_world(seed: u64) -> World {
  var rng = random.new(seed)
  arm = random_arm(edit rng)
  var world = World { journal: Journal.new(arm), mechanism: Mechanism.new(arm) }
  for turn in 0..60 {
    move = Move { joint: rng.below(arm.joints.size), motion: Motion.by(rng.below(13) - 6) }
    if turn < 50 {
      _ = world.complete(move) catch Unsafe(_) { continue }
    } else {
      _ = world.drive(move, max_steps: rng.below(7)) catch Unsafe(_) { continue }
    }
  }

  world
}

// Returns the number of joints that stay uncertain.
fn check_recovery(seed: u64) -> Int {
  var world = random_world(seed)
  arm = copy world.journal.arm
  start = List.filled_by(arm.joints.size, joint => {
    range = world.journal.tracks[joint].range()
    Belief { truth: world.mechanism.motors[joint].position, low: range.low, high: range.high }
  })

  loop {
    plan = planner.plan(arm, world.journal.ranges())
    if plan.stages.flat_map(stage => stage.moves).any(move => world.complete(move)) { continue }

    ranges = world.journal.ranges()
    certain = ranges.count(range => range.is_exact())
    expect certain == most_certain(arm, start)
    expect plan.blockages.size == arm.joints.size - certain
    expect plan.blockages.all(blockage => blockage.range == ranges[blockage.joint])
    return plan.blockages.size
  }
}

test "recovery is safe, and makes as many joints certain as any moves could" (seed: u64) {
  _ = check_recovery(seed)
}

test "that holds in a thousand fixed worlds, of which many are blocked and most aren't" {
  blocked = List.filled_by(1000, seed => check_recovery(u64(seed))).count(left => left > 0)
  expect 50 <= blocked <= 500
}
