// The least that each joint still has to move, which keeps the search for the best route small.
//
// The zones between just two joints can force one of them around, however the other moves. Each
// such detour counts only its own joint's moves, so they add up over the joints.
import ./clearance
import ./passage { Trip }

// Travel, and then the number of moves.
pub type Cost = (Int, Int)

// What the joint's own moves to the goal have to cost, from each stop of it and of its partner.
pub data Detour { joint: Size, partner: Size, costs: Map<(Int, Int), Cost> }

// Works back from the goal, cheapest first.
fn detour(trip: Trip, joint: Size, partner: Size, zones: [Size], stops: [List<Int>]) -> Detour {
  var costs = Map<(Int, Int), Cost>(), frontier = Heap<(Cost, List<Int>)>()
  frontier.push(((0, 0), copy trip.goal), (a, b) => a < b)
  while frontier.pop((a, b) => a < b) is some((cost, pose)) {
    if costs.has((pose[joint], pose[partner])) { continue }
    costs[(pose[joint], pose[partner])] = cost
    reach = clearance.reaches(trip.arm, zones, pose)
    for moved in [joint, partner] {
      for stop in stops[moved].filter(each => reach[moved].has(each)) {
        var next = copy pose
        next[moved] = stop
        if costs.has((next[joint], next[partner])) { continue }
        with_move = (cost.0 + (stop - pose[moved]).abs(), cost.1 + 1)
        frontier.push((if moved == joint { with_move } else { cost }, next), (a, b) => a < b)
      }
    }
  }

  Detour { joint, partner, costs }
}

// The detours that these zones force on a search that keeps to these stops.
pub fn forced_by(trip: Trip, zones: [Size], stops: [List<Int>]) -> List<Detour> {
  var found = List<Detour>()
  for joints, between in zones.group_by(zone => trip.arm.joints_of(zone)) {
    [first, second] = joints else continue
    found.push(detour(trip, first, second, between, stops))
    found.push(detour(trip, second, first, between, stops))
  }

  found
}

// No way from this pose to the goal costs less.
pub fn least_cost(detours: [Detour], pose: [Int], goal: [Int]) -> Cost {
  var own = List.filled_by(pose.size, joint => {
    ((goal[joint] - pose[joint]).abs(), if pose[joint] == goal[joint] { 0 } else { 1 })
  })

  for each in detours {
    cost = each.costs.get((pose[each.joint], pose[each.partner]))
      else panic("the goal can be reached from wherever the start can")
    own[each.joint] = max(own[each.joint], cost)
  }

  (own.sum(cost => cost.0), own.sum(cost => cost.1))
}
