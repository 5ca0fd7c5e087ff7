import ./helpers/samples { drill, elbow, move_by, rover, shoulder }

// Runs a move to its end, or until it hits something.
fn Mechanism.run(edit self, move: Move) -> Obstacle? {
  var taken = 0
  while not @motors[move.joint].has_finished(move.motion, taken) {
    if @step(move) is some(obstacle) { return obstacle }
    taken += 1
  }

  none
}

test "travel counts the steps in both directions" {
  var mechanism = Mechanism.new(rover())
  expect mechanism.run(move_by(elbow, 50)) is none
  expect mechanism.run(move_by(elbow, -80)) is none
  expect mechanism.motors[elbow] == Motor { switch: 0, position: -30, travel: 130 }
}

test "a search stops at the switch, and doesn't leave it" {
  var mechanism = Mechanism.new(rover())
  expect mechanism.run(move_by(elbow, 50)) is none
  for _ in 0..2 {
    expect mechanism.run(Move { joint: elbow, motion: Motion.by(-80, stops_at_switch: true) })
      is none
    expect mechanism.motors[elbow] == Motor { switch: 0, position: 0, travel: 100 }
  }
}

test "a joint stops short of what it hits, and the collision is counted" {
  var mechanism = Mechanism.new(rover())
  expect mechanism.run(move_by(drill, 400)) == :zone(0)
  expect mechanism.run(move_by(shoulder, -1)) == :hard_stop(shoulder)
  expect mechanism.motors.map(motor => motor.position) == [0, 0, 149]
  expect mechanism.collisions == 2
}
