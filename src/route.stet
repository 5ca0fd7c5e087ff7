// Chooses the route between two exact poses: the least travel, then the fewest moves, and then the
// first move that differs decides.
//
// The best route among some of the zones is the best of all if it misses the rest, so a zone is
// heeded only once the route so far runs into it. Joints that no heeded zone ties together can't
// get in each other's way, so each group of them is searched alone.
import ./arm { Arm }
import ./clearance
import ./detours { Cost }
import ./motion { Motion, Move }
import ./passage { Trip }
import ./range { Range }
import ./way { Leg }

// The route is promised to be the best on an arm that has no more zones than this.
const max_zones_for_best_route = 12

// Between two moves in the same place in two routes: the earlier joint, the longer, the upward.
fn precedence(leg: Leg) -> (Int, Int, Int) { (leg.joint, -leg.offset.abs(), -leg.offset) }

// A pose that the search has reached, the way that it came, and the least travel and moves that a
// route which begins that way could have.
data Node { pose: List<Int>, legs: List<Leg>, cost: Cost }

fn is_better(a: Node, b: Node) -> Bool {
  if a.cost != b.cost { return a.cost < b.cost }
  for index, leg in a.legs {
    other = b.legs.get(index) else return false
    if leg != other { return precedence(leg) < precedence(other) }
  }

  a.legs.size < b.legs.size
}

// Where a joint may stand. If a move ended anywhere else, it could go further if the joint's to
// carry on later, or less far if it's to come back, and either would make a better route.
fn stops(trip: Trip, joint: Size, zones: [Size]) -> List<Int> {
  var ends: List<Int> = [trip.start[joint], trip.goal[joint]]
  for zone in zones {
    span = trip.arm.zones[zone].spans[joint]
    ends.extend([span.low - 1, span.high + 1])
  }

  ends.sort()
  ends.dedup()
  ends
}

// A move that leaves no span clears the way for nothing, so it could wait for its joint's next.
fn leaves_a_span(trip: Trip, joint: Size, zones: [Size], from: Int, to: Int) -> Bool {
  zones.any(zone => {
    span = trip.arm.zones[zone].spans[joint]
    from <= span.high < to or to < span.low <= from
  })
}

// An A* search that moves only these joints, and heeds only these zones.
fn best_among(trip: Trip, joints: [Size], zones: [Size]) -> List<Leg> {
  ends = List.filled_by(trip.goal.size, joint => stops(trip, joint, zones))
  forced = detours.forced_by(trip, zones, ends)
  var frontier = Heap<Node>(), visited = Set<List<Int>>(), costs = Map<List<Int>, Cost>()
  frontier.push(Node { pose: trip.start, legs: [], cost: (0, 0) }, is_better)
  loop {
    node = frontier.pop(is_better) else panic("a way was found among all the zones")
    if joints.all(joint => node.pose[joint] == trip.goal[joint]) { return node.legs }
    if not visited.add(node.pose) { continue }

    reach = clearance.reaches(trip.arm, zones, node.pose)
    for joint in joints {
      if node.legs.last()?.joint == joint { continue }
      from = node.pose[joint]
      for to in ends[joint] {
        if to == from or not reach[joint].has(to) { continue }
        if to != trip.goal[joint] and not leaves_a_span(trip, joint, zones, from, to) { continue }

        var pose = copy node.pose
        pose[joint] = to
        legs = node.legs + [Leg { joint, offset: to - from }]
        (travel, moves) = detours.least_cost(forced, pose, trip.goal)
        cost = (way.length(legs) + travel, legs.size + moves)
        if costs.get(pose) is some(known) and known < cost { continue }
        costs[pose] = cost
        frontier.push(Node { pose, legs, cost }, is_better)
      }
    }
  }
}

// Joints, the heeded zones that tie them together, and their best route among those.
data Group { joints: List<Size>, zones: List<Size>, legs: List<Leg> }

// Of the groups' next legs, the one of the earliest joint always goes first.
fn interleaved(groups: [Group]) -> List<Leg> {
  var waiting = groups.map(group => group.legs[..]), legs = List<Leg>()
  loop {
    waiting.retain(rest => not rest.is_empty())
    next = waiting.find_min_by(rest => rest[0].joint) else return legs
    legs.push(waiting[next][0])
    waiting[next] = waiting[next][1..]
  }
}

// Makes one group of all those that have a part in hitting this zone.
fn heed(trip: Trip, edit groups: List<Group>, zone: Size) {
  tied = trip.arm.joints_of(zone)
  var joints = List<Size>(), zones: List<Size> = [zone]
  for group in replace(edit groups, []) {
    if group.joints.any(joint => tied.has(joint)) {
      joints += group.joints
      zones += group.zones
    } else {
      groups.push(group)
    }
  }

  groups.push(Group { legs: best_among(trip, joints, zones), joints, zones })
}

// There has to be a way. Among many zones any will do, since the best takes too long to find.
fn choose(trip: Trip) -> List<Leg> {
  if trip.arm.zones.size > max_zones_for_best_route {
    :found(legs) = trip.find_way() else panic("there's no way to the goal")
    return legs
  }

  var groups = List.filled_by(trip.start.size, joint => {
    Group { joints: [joint], zones: [], legs: best_among(trip, [joint], []) }
  })

  loop {
    legs = interleaved(groups)
    heed(trip, edit groups, trip.first_zone_on(legs) else return legs)
  }
}

// A route is only a proposal. The journal tests each move before it's made.
pub fn plan(arm: Arm, ranges: [Range], goal: [Int]) -> List<Move> {
  require ranges.all(range => range.is_exact())

  start = ranges.map(range => range.low)
  legs = choose(Trip { arm, start, goal })
  legs.map(leg => Move { joint: leg.joint, motion: Motion.by(leg.offset) })
}
