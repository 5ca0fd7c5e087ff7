// Writes random descriptions as text, and checks what `init` makes of them against what was meant.
// This covers what the proof leaves out: the JSON, the saved files, and which ones are accepted.
import random
import server/scenarios { run_command, write_file }
import ./helpers/scenes { saved_journal, saved_truth, with_machine }
import ./journal { Journal }
import ./mechanism { Mechanism }
import ./motion { Motion, Move }
import ./range { Range }

data Span { joint: Text, low: Int, high: Int }
data Axis { limits: Span, switch: Int }
data Meaning { axes: List<Axis>, zones: List<List<Span>> }

fn Span.has(self, position: Int) -> Bool { @low <= position <= @high }

// Names that are easy to confuse, with each other or with the format's own.
const names: List<Text> = ["a", "A", "a1", "a-1", "name", "when"]

fn is_slip(edit rng: random.Rng) -> Bool { rng.below(40) == 0 }

fn random_span(edit rng: random.Rng, joint: Str) -> Span {
  low = rng.below(6) - 3
  Span { joint, low, high: if is_slip(edit rng) { low - 1 } else { low + rng.below(3) } }
}

fn random_meaning(seed: u64) -> Meaning {
  var rng = random.new(seed), pool = copy names
  rng.shuffle(edit pool)
  axes = List.filled_by(1 + rng.below(3), index => {
    name = pool[if is_slip(edit rng) { 0 } else { index }]
    limits = Span { joint: name, low: -1 - rng.below(3), high: 1 + rng.below(3) }
    Axis { limits, switch: if is_slip(edit rng) { 4 } else { rng.below(3) - 1 } }
  })

  zones = List.filled_by(rng.below(5), _ => {
    var named = axes.map(axis => axis.limits.joint)
    rng.shuffle(edit named)
    named.truncate(if is_slip(edit rng) { 0 } else { 1 + rng.below(3) })
    if is_slip(edit rng) { named.push(pool[rng.below(pool.size)]) }
    named.map(name => random_span(edit rng, name))
  })

  Meaning { axes, zones }
}

// Every zone gets the same name, which mustn't make one replace another.
fn Meaning.text(self) -> Text {
  joints = @axes.map(axis => {
    Span { joint, low, high } = axis.limits
    "\{\"switch\": {axis.switch}, \"name\": \"{joint}\", \"limits\": [{low}, {high}], \"speed\": 1}"
  })

  zones = @zones.map(spans => {
    ranges = spans.map(span => "\"{span.joint}\": [{span.low}, {span.high}]")
    "\{\"when\": \{{ranges.join(", ")}}, \"name\": \"zone\"}"
  })

  "\{\"forbidden\": [{zones.join(",\n")}], \"joints\": [{joints.join(",\n")}]}"
}

fn Meaning.index_of(self, name: Str) -> Size? {
  @axes.find_where(axis => axis.limits.joint == name)
}

fn Meaning.allows(self, pose: [Int]) -> Bool {
  every index, axis in @axes { axis.limits.has(pose[index]) }
    and not @zones.any(spans => spans.all(span => {
      span.has(pose[@index_of(span.joint) else panic("the joint is there")])
    }))
}

fn Meaning.is_valid(self) -> Bool {
  if Set.of(@axes.map(axis => axis.limits.joint)).size < @axes.size { return false }
  for spans in @zones {
    if Set.of(spans.map(span => span.joint)).size < spans.size { return false }
    for span in spans {
      limits = @axes[@index_of(span.joint) else return false].limits
      if max(span.low, limits.low) > min(span.high, limits.high) { return false }
    }
  }

  @allows(@axes.map(axis => axis.switch))
}

// Every pose up to one step beyond the limits.
fn Meaning.poses(self) -> List<List<Int>> {
  var poses: List<List<Int>> = [[]]
  for axis in @axes {
    Span { low, high, .. } = axis.limits
    poses = poses.flat_map(pose => List.filled_by(high - low + 3, step => pose + [low - 1 + step]))
  }

  poses
}

fn check_pose(meaning: Meaning, saved: Journal, truth: Mechanism, pose: [Int]) {
  is_allowed = meaning.allows(pose)
  expect (saved.arm.hazard(pose.map(position => Range.at(position))) is none) == is_allowed

  // The simulator counts a collision on any step to here from an allowed pose, unless this is one.
  for joint in 0..pose.size {
    for step in [-1, 1] {
      var start = copy pose, mechanism = copy truth
      start[joint] -= step
      if not meaning.allows(start) { continue }
      for index, position in start { mechanism.motors[index].position = position }
      _ = mechanism.step(Move { joint, motion: Motion.by(step) })
      expect mechanism.collisions == if is_allowed { 0 } else { 1 }
    }
  }
}

// Returns whether the description was accepted.
fn check_description(seed: u64) -> Bool {
  meaning = random_meaning(seed)
  write_file("arm.json", meaning.text())
  is_valid = meaning.is_valid()
  expect run_command("init rig{seed} arm.json").exit_code == if is_valid { 0 } else { 2 }
  if not is_valid { return false }

  (saved, truth) = (saved_journal("rig{seed}"), saved_truth("rig{seed}"))
  expect truth.motors.map(motor => motor.position) == meaning.axes.map(axis => axis.switch)
  for pose in meaning.poses() { check_pose(meaning, saved, truth, pose) }

  true
}

test "a valid description is accepted, and both sides forbid just what it does" (seed: u64)
    with scenarios {
  with_machine(() => _ = check_description(seed))
}

test "of 200 fixed descriptions, many are refused, and the valid ones keep their meaning"
    with scenarios {
  with_machine(() => {
    accepted = List.filled_by(200, seed => check_description(u64(seed))).count(is_valid => is_valid)
    expect 50 <= accepted <= 150
  })
}
