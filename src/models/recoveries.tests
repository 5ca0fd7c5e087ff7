// A slow model of recovery, which tries every sequence of single steps, and shares no code with the
// planner.
import ../arm { Arm }

// One joint in the model: where it really is, and where it might be.
pub data Belief { truth: Int, low: Int, high: Int }

fn is_clear(arm: Arm, beliefs: [Belief]) -> Bool {
  for index, joint in arm.joints {
    if beliefs[index].low < joint.limits.low or beliefs[index].high > joint.limits.high {
      return false
    }
  }

  every zone in arm.zones {
    any index, span in zone.spans {
      beliefs[index].high < span.low or beliefs[index].low > span.high
    }
  }
}

fn Belief.after_reading(self, switch: Int) -> Belief {
  if @truth == switch { return Belief { truth: switch, low: switch, high: switch } }
  Belief {
    truth: @truth,
    low: if @low == switch { @low + 1 } else { @low },
    high: if @high == switch { @high - 1 } else { @high },
  }
}

// The most joints that any safe sequence of steps makes certain.
pub fn most_certain(arm: Arm, start: [Belief]) -> Int {
  var seen = Set<List<Belief>>(), waiting: List<List<Belief>> = [copy start], most = 0
  while waiting.pop() is some(unread) {
    beliefs =
      List.filled_by(unread.size, joint => unread[joint].after_reading(arm.joints[joint].switch))
    if not is_clear(arm, unread) or not seen.add(beliefs) { continue }
    most = max(most, beliefs.count(belief => belief.low == belief.high))
    if most == beliefs.size { break }
    for joint, belief in beliefs {
      for step in [-1, 1] {
        var next = copy beliefs
        next[joint] = Belief {
          truth: belief.truth + step,
          low: belief.low + step,
          high: belief.high + step,
        }

        waiting.push(next)
      }
    }
  }

  most
}
