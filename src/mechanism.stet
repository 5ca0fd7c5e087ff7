// The simulated arm itself. It knows where every joint truly is, which the controller never sees.
import json { Json }
import ./arm { Arm, Obstacle, is_allowed }
import ./motion { Direction, Motion, Move, Steps, position_after }
import ./range { Position }
import ./tally { Tally }

pub data Motor { switch: Position, position: Int, travel: Int }

pub data Mechanism {
  arm: Arm,
  motors: List<Motor>,
  collisions: Int,
  tally: Tally = Tally {},
  last_taken: Steps = 0,  // How far the last move got, so that a copy from before then is noticed.
} where motors.size == arm.joints.size

pub Mechanism is Json { is_saved = true }

pub fn Motor.new(switch: Position) -> Motor { Motor { switch, position: switch, travel: 0 } }

pub fn Motor.is_on_switch(self) -> Bool { @position == @switch }

pub fn Motor.has_finished(self, motion: Motion, taken: Steps) -> Bool {
  taken >= motion.steps or (motion.stops_at_switch and @is_on_switch())
}

pub fn Motor.step(edit self, direction: Direction) {
  @position += if direction is :up { 1 } else { -1 }
  @travel += 1
}

pub fn Mechanism.new(arm: Arm, rig_id: Int = 0) -> Mechanism {
  motors = arm.joints.map(joint => Motor.new(joint.switch))
  Mechanism { arm, motors, collisions: 0, tally: Tally { rig_id } }
}

// The arm's pose, once a joint has gone this many steps further along a move.
pub spec fn Mechanism.pose_after(self, move: Move, steps: Int) -> [Int] {
  range_list(0, @motors.size).map(joint => {
    position_after(
      move.motion,
      @motors[joint].position,
      if joint == move.joint { steps } else { 0 },
    )
  })
}

pub fn Mechanism.receive(edit self, move: Move) { (@tally, @last_taken) = (@tally.after(move), 0) }

// This is the judge of the controller's safety test, so it shares no code with that.
fn Mechanism.obstacle_at(self, joint: Size, position: Int) -> Obstacle? {
  limits = @arm.joints[joint].limits
  if position < limits.low or position > limits.high { return :hard_stop(joint) }

  var pose = @motors.map(motor => motor.position)
  pose[joint] = position
  index = try @arm.zones.find_where(zone => {
    every each, span in zone.spans { span.low <= pose[each] <= span.high }
  })

  :zone(index)
}

// Takes one step of a move. If something is in the way, this counts a collision and returns it.
pub fn Mechanism.step(edit self, move: Move) -> Obstacle? {
  require move.joint < @motors.size

  // From an allowed pose, a step is counted as a collision exactly when it leads to a forbidden
  // one.
  claim if is_allowed(@arm, (old self).pose_after(move, 0)) {
    (result is none) == is_allowed(@arm, (old self).pose_after(move, 1))
  }

  claim @collisions == old @collisions + if result is none { 0 } else { 1 }

  var motor = @motors[move.joint]
  motor.step(move.motion.direction)
  obstacle = @obstacle_at(move.joint, motor.position)
  if obstacle is none {
    @motors[move.joint] = motor
    @last_taken += 1
  } else {
    @collisions += 1
  }

  obstacle
}
