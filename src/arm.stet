// An arm's joints, the combinations of positions that are forbidden, and the one test of safety.
//
// A pose is a position for each joint. Poses and lists of ranges are in the order of the joints.
import ./range { Position, Range }

// In steps a second.
pub type Speed = Int where 1 <= it <= 1_000_000

// Just past each of its limits, a joint hits a hard stop.
pub data Joint { name: Text, limits: Range, switch: Position, speed: Speed }

// A forbidden combination: the poses in which every joint is inside its span.
pub data Zone { name: Text, spans: List<Range> }

pub data Arm { joints: List<Joint>, zones: List<Zone> }
  where every zone in zones { zone.spans.size == joints.size }

pub type Obstacle = hard_stop(joint: Size) | zone(Size)

// An obstacle that the arm might hit, and a pose in which it would.
pub data Hazard { obstacle: Obstacle, pose: List<Int> }

pub spec fn is_within(pose: [Int], ranges: [Range]) -> Bool {
  pose.size == ranges.size
    and every joint in 0..ranges.size { ranges[joint].low <= pose[joint] <= ranges[joint].high }
}

pub spec fn is_allowed(arm: Arm, pose: [Int]) -> Bool {
  pose.size == arm.joints.size
    and every index, joint in arm.joints { joint.limits.low <= pose[index] <= joint.limits.high }
    and every zone in arm.zones { not is_within(pose, zone.spans) }
}

// The hazard's pose is past the hard stop that it names, or inside the zone.
pub spec fn hits_obstacle(arm: Arm, hazard: Hazard) -> Bool {
  match hazard.obstacle {
    :hard_stop(index) => arm.joints.get(index) is some(joint)
      and hazard.pose.get(index) is some(position)
      and not joint.limits.has(position)
    :zone(index) => arm.zones.get(index) is some(zone) and is_within(hazard.pose, zone.spans)
  }
}

// The arm may be in the pose that it starts in, with each joint on its switch.
pub spec fn starts_clear(arm: Arm) -> Bool {
  is_allowed(arm, arm.joints.map(joint => Int(joint.switch)))
}

// Returns a pose that's both in this zone and within the ranges.
pub fn Zone.contact(self, ranges: [Range]) -> List<Int>? {
  require ranges.size == @spans.size
  claim if result is some(pose) { is_within(pose, ranges) and is_within(pose, @spans) }
  claim if result is none {
    every pose: List<Int> { not (is_within(pose, ranges) and is_within(pose, @spans)) }
  }

  for joint, range in ranges {
    if not range.overlaps(@spans[joint]) { return none }
  }

  List.filled_by(ranges.size, joint => max(ranges[joint].low, @spans[joint].low))
}

// The joints that have a part in hitting a zone. It doesn't matter where the others are.
pub fn Arm.joints_of(self, zone: Size) -> List<Size> {
  var joints = List<Size>()
  for joint, span in @zones[zone].spans {
    if not span.covers(@joints[joint].limits) { joints.push(joint) }
  }

  joints
}

// Returns what the arm might hit, if each joint may be anywhere in its range.
pub fn Arm.hazard(self, ranges: [Range]) -> Hazard? {
  require ranges.size == @joints.size

  // No danger is missed, and no alarm is false.
  claim if result is none {
    every pose: List<Int> {
      if is_within(pose, ranges) { is_allowed(self, pose) }
    }
  }

  claim if result is some(hazard) {
    is_within(hazard.pose, ranges)
      and not is_allowed(self, hazard.pose)
      and hits_obstacle(self, hazard)
  }

  for index, joint in @joints {
    if not joint.limits.covers(ranges[index]) {
      var pose = ranges.map(range => range.low)
      if ranges[index].high > joint.limits.high { pose[index] = ranges[index].high }
      return Hazard { obstacle: :hard_stop(index), pose }
    }
  }

  for index, zone in @zones {
    if zone.contact(ranges) is some(pose) { return Hazard { obstacle: :zone(index), pose } }
  }

  none
}

// Returns the part of `span` around a joint's range that touches no zone, if each other joint may
// be anywhere in its own range. The ranges themselves have to be clear.
pub fn Arm.clear_part(self, span: Range, ranges: [Range], joint: Size) -> Range {
  var widened = copy ranges
  widened[joint] = span
  for zone in @zones {
    if zone.contact(widened) is none { continue }
    blocker = zone.spans[joint]
    widened[joint] = if blocker.high < ranges[joint].low {
      Range { ..widened[joint], low: blocker.high + 1 }
    } else {
      Range { ..widened[joint], high: blocker.low - 1 }
    }
  }

  widened[joint]
}
