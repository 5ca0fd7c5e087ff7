// Reads the pose that an engineer asks for, and decides whether the arm could ever get there.
import ./arm { Arm, Hazard, is_allowed }
import ./passage { Trip }
import ./range { Range, exactly }

pub data Invalid { reason: Text }

pub type Unreachable = forbidden(Hazard) | closed(zones: List<Size>)

// A whole number that's too long for an Int is past a hard stop, just as the largest Int is.
fn whole_number(text: Str) -> Int? {
  if text.to_int() is some(number) { return number }
  digits = text.strip_prefix("-") else text.trim_prefix("+")
  if digits.is_empty() or not digits.bytes.all(byte => byte.is_digit()) { return none }
  if text.starts_with("-") { Int.min_value() } else { Int.max_value() }
}

// The position that words such as "elbow=400" give each joint, if any.
fn named_positions(arm: Arm, words: [Text]) -> List<Int?> {
  var positions = List<Int?>.filled(arm.joints.size, none)
  for word in words {
    (name, text) = word.cut('=')
    joint = arm.joints.find_where(each => each.name == name)
      else fail Invalid { reason: "no joint is named {name}" }

    if positions[joint] is not none { fail Invalid { reason: "{name} is named twice" } }
    positions[joint] = whole_number(text else "")
      else fail Invalid { reason: "the position of {name} has to be a whole number" }
  }

  positions
}

// A joint that isn't named is to end where it is now.
pub fn read(arm: Arm, ranges: [Range], words: [Text]) -> List<Int> {
  require ranges.size == arm.joints.size

  var goal = List<Int>(), unnamed = List<Str>()
  for joint, position in named_positions(arm, words) {
    if position is none and not ranges[joint].is_exact() { unnamed.push(arm.joints[joint].name) }
    goal.push(position else ranges[joint].low)
  }

  if not unnamed.is_empty() {
    fail Invalid { reason: "the goal has to name each uncertain joint: {unnamed.join(", ")}" }
  }

  goal
}

// Every pose in the ranges is allowed, so the same ways are open from each of them, and from
// wherever a recovery ends. This tries the lowest.
pub fn check(arm: Arm, ranges: [Range], goal: [Int]) {
  require goal.size == arm.joints.size
  claim if succeeds { is_allowed(arm, goal) }

  if arm.hazard(exactly(goal)) is some(hazard) { fail Unreachable.forbidden(hazard) }
  start = ranges.map(range => range.low)
  trip = Trip { arm, start, goal }
  if trip.find_way() is :closed(zones) { fail Unreachable.closed(trip.needed_zones(zones)) }
}
