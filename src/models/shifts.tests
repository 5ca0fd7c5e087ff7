// A slow model of where uncertain joints can safely go, which shares no code with the search.
import ../arm { Arm }
import ../range { Range }

// Whether the ranges, each shifted by its offset, are within the limits and touch no zone.
pub fn is_clear(arm: Arm, ranges: [Range], offsets: [Int]) -> Bool {
  every index, joint in arm.joints {
    joint.limits.low <= ranges[index].low + offsets[index]
      and ranges[index].high + offsets[index] <= joint.limits.high
  }
    and every zone in arm.zones {
      any index, span in zone.spans {
        ranges[index].high + offsets[index] < span.low
          or ranges[index].low + offsets[index] > span.high
      }
    }
}

// Every offset that one joint can be shifted by, through any safe single steps of any joints.
pub fn reachable_offsets(arm: Arm, ranges: [Range], joint: Size) -> Set<Int> {
  var seen = Set<List<Int>>(), reached = Set<Int>()
  var waiting: List<List<Int>> = [List.filled(ranges.size, 0)]
  while waiting.pop() is some(offsets) {
    if not seen.add(offsets) or not is_clear(arm, ranges, offsets) { continue }
    reached.add(offsets[joint])
    for moved in 0..offsets.size {
      for step in [-1, 1] {
        var next = copy offsets
        next[moved] += step
        waiting.push(next)
      }
    }
  }

  reached
}

// The joints that are exact, or that safe single steps are sure to make so. A joint is sure to be
// found once an end of its range can be brought to its switch, and others may then follow.
pub fn sure_joints(arm: Arm, ranges: [Range]) -> Set<Int> {
  var seen = Set<List<Range>>(), waiting: List<List<Range>> = [copy ranges], sure = Set<Int>()
  still = List.filled(ranges.size, 0)
  while sure.size < ranges.size and waiting.pop() is some(here) {
    if not seen.add(here) or not is_clear(arm, here, still) { continue }
    for joint, range in here {
      if range.low == range.high { sure.add(joint) }
      for step in [-1, 1] {
        var next = copy here
        next[joint] = Range { low: range.low + step, high: range.high + step }
        waiting.push(next)
      }
    }

    for joint, range in here {
      switch = arm.joints[joint].switch
      if range.low < range.high and (range.low == switch or range.high == switch) {
        var found = copy here
        found[joint] = Range { low: switch, high: switch }
        waiting.push(found)
      }
    }
  }

  sure
}
