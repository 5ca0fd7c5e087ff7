// Where one joint has room among some of the zones, which tells a search where to stop it.
import ./arm { Arm, Zone }
import ./range { Range }

// An end of a stretch of offsets in which a joint's range is clear of a zone's span or a hard stop.
pub data Edge { offset: Int, is_upper_end: Bool }

pub fn edges(arm: Arm, range: Range, joint: Size, zones: [Size]) -> List<Edge> {
  limits = arm.joints[joint].limits
  var ends: List<Edge> = [
    Edge { offset: limits.low - range.low, is_upper_end: false },
    Edge { offset: limits.high - range.high, is_upper_end: true },
  ]

  for zone in zones {
    span = arm.zones[zone].spans[joint]
    ends.push(Edge { offset: span.low - 1 - range.high, is_upper_end: true })
    ends.push(Edge { offset: span.high + 1 - range.low, is_upper_end: false })
  }

  ends.retain(edge => limits.covers(range.shifted(edge.offset)))
  ends.sorted_by(edge => (edge.offset, edge.is_upper_end))
}

// The stretches of offsets between a lower end and the upper end that comes next, in order. From
// anywhere else, a joint's range can slide into such a gap without entering any span.
pub fn gaps(arm: Arm, range: Range, joint: Size, zones: [Size]) -> List<Range> {
  ends = edges(arm, range, joint, zones)
  var found = List<Range>()
  for index in 1..ends.size {
    (lower, upper) = (ends[index - 1], ends[index])
    if not lower.is_upper_end and upper.is_upper_end {
      found.push(Range { low: lower.offset, high: upper.offset })
    }
  }

  found
}

// The joint that keeps a pose out of this zone, if it's the only one that does.
fn sole_escape(zone: Zone, pose: [Int]) -> Size? {
  var escape: Size? = none
  for joint, span in zone.spans {
    if span.has(pose[joint]) { continue }
    if escape is not none { return none }
    escape = joint
  }

  escape
}

// Where each joint can go from a pose in one move, if only these zones count.
pub fn reaches(arm: Arm, zones: [Size], pose: [Int]) -> List<Range> {
  var reach = arm.joints.map(joint => joint.limits)
  for zone in zones {
    joint = sole_escape(arm.zones[zone], pose) else continue
    span = arm.zones[zone].spans[joint]
    reach[joint] = if span.high < pose[joint] {
      Range { ..reach[joint], low: max(reach[joint].low, span.high + 1) }
    } else {
      Range { ..reach[joint], high: min(reach[joint].high, span.low - 1) }
    }
  }

  reach
}
