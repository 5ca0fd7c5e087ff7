// A slow model of the ways between two exact poses, which shares no code with the searches.
import ../arm { Arm, Zone }
import ../passage { Trip }
import ../way { Leg }

pub data Sample { arm: Arm, start: List<Int>, goal: List<Int> }

pub fn Sample.trip(self) -> Trip { Trip { arm: @arm, start: @start, goal: @goal } }

pub fn forbids(zone: Zone, pose: [Int]) -> Bool {
  every joint, span in zone.spans { span.low <= pose[joint] <= span.high }
}

pub fn is_free(arm: Arm, pose: [Int]) -> Bool {
  every index, joint in arm.joints { joint.limits.low <= pose[index] <= joint.limits.high }
    and not arm.zones.any(zone => forbids(zone, pose))
}

// Whether single steps lead from the start to the goal.
pub fn Sample.has_way(self) -> Bool {
  var seen = Set<List<Int>>(), waiting: List<List<Int>> = [@start]
  while waiting.pop() is some(pose) {
    if not seen.add(pose) or not is_free(@arm, pose) { continue }
    if pose == @goal { return true }
    for joint in 0..pose.size {
      for step in [-1, 1] {
        var next = copy pose
        next[joint] += step
        waiting.push(next)
      }
    }
  }

  false
}

// Every step is allowed, the last one ends at the goal, and no two legs should have been one.
pub fn Sample.check_way(self, legs: [Leg]) {
  var pose = copy @start
  for index, leg in legs {
    expect leg.offset != 0 and legs.get(index + 1)?.joint != leg.joint
    for _ in 0..leg.offset.abs() {
      pose[leg.joint] += leg.offset.sign()
      expect is_free(@arm, pose)
    }
  }

  expect pose == @goal
}

fn Sample.with_only(self, zones: [Size]) -> Sample {
  Sample { ..self, arm: Arm { ..@arm, zones: zones.map(zone => @arm.zones[zone]) } }
}

// These zones close every way, and none of them could be left out.
pub fn Sample.check_closed_by(self, zones: [Size]) {
  expect not @with_only(zones).has_way()
  for zone in zones {
    expect @with_only(zones.filter(other => other != zone)).has_way()
  }
}

// Every safe move from a pose, and where it leads. They're in the order that settles a tie: the
// earlier joint, then the longer move, then the upward one.
fn moves_from(arm: Arm, pose: [Int]) -> List<(Leg, List<Int>)> {
  var moves = List<(Leg, List<Int>)>()
  for joint in 0..pose.size {
    var own = List<(Leg, List<Int>)>()
    for step in [1, -1] {
      var next = copy pose
      next[joint] += step
      while is_free(arm, next) {
        own.push((Leg { joint, offset: next[joint] - pose[joint] }, next))
        next[joint] += step
      }
    }

    moves += own.sorted_by(((leg, _)) => -leg.offset.abs())
  }

  moves
}

// The least travel, and then the fewest moves, from each pose that has a way to the goal.
fn Sample.costs(self) -> Map<List<Int>, (Int, Int)> {
  var costs = Map<List<Int>, (Int, Int)>(), waiting = Deque<List<Int>>()
  costs[@goal] = (0, 0)
  waiting.push_back(@goal)
  while waiting.pop_front() is some(pose) {
    (travel, count) = costs.get(pose) else panic("a pose waits only once it has a cost")
    for (leg, next) in moves_from(@arm, pose) {
      cost = (travel + leg.offset.abs(), count + 1)
      if costs.get(next) is some(known) and known <= cost { continue }
      costs[next] = cost
      waiting.push_back(next)
    }
  }

  costs
}

// Always takes the first move that still leads to the goal at the least cost.
pub fn Sample.best_route(self) -> List<Leg>? {
  costs = @costs()
  var pose = copy @start, legs = List<Leg>()
  while pose != @goal {
    (travel, count) = try costs.get(pose)
    moves = moves_from(@arm, pose)
    (leg, next) = moves.first_where(((move, end)) => {
      costs.get(end) == (travel - move.offset.abs(), count - 1)
    }) else panic("some move gave this pose its cost")

    legs.push(leg)
    pose = next
  }

  legs
}
