// Finds a short, safe way to shift one joint's range, moving others aside where that's needed.
//
// Together the ranges are a box, which slides along one joint at a time among the boxes of the
// zones. A way around only ever has to turn where the box just clears a zone, so a search of those
// stops misses nothing. There are exponentially many combinations of stops, so the search begins
// with no zones, and adds each one only when the best way so far runs into it.
import ./arm { Arm, Joint, Zone }
import ./clearance { edges, gaps }
import ./flood { Flood, Grid, Place, Rank }
import ./heeding
import ./range { Range }
import ./way { Leg, extended, length }

// Shift `joint` from its range by any one of the offsets in `goals`.
pub data Problem { arm: read Arm, ranges: [Range], joint: Size, goals: List<Int> }

// Zones that are enough, with the hard stops, to keep the joint's offset within `reach`, which has
// no goal in it.
pub data Enclosure { zones: List<Size>, reach: Range }

pub type Outcome = found(List<Leg>) | enclosed(Enclosure)

// A place that the search has reached, as each joint's offset, and the way that it came.
data Node { offsets: List<Int>, legs: List<Leg>, rank: (Int, Int) }

// A search that heeds more zones than this settles for any way, since the shortest takes too long
// to find. This is for speed alone: no rule says that a recovery is the shortest.
const max_zones_for_shortest = 12

fn is_hasty(zones: [Size]) -> Bool { zones.size > max_zones_for_shortest }

// The offsets at which a joint may have to stop, in order. One that's only moving aside needs just
// a stop in each gap. So does the one that's to be shifted, unless its way has to be the best.
fn Problem.stops(self, joint: Size, zones: [Size]) -> List<Int> {
  range = @ranges[joint]
  var stops: List<Int> = [0]
  if joint != @joint {
    stops += gaps(@arm, range, joint, zones).map(gap => gap.nearest_to(0))
  } else {
    stops += @goals.filter(goal => @arm.joints[joint].limits.covers(range.shifted(goal)))
    stops += if is_hasty(zones) {
      gaps(@arm, range, joint, zones).flat_map(gap => @goals.map(goal => gap.nearest_to(goal)))
    } else {
      edges(@arm, range, joint, zones).map(edge => edge.offset)
    }
  }

  stops.sort()
  stops.dedup()
  stops
}

// An arm whose positions are the offsets of the ranges, and whose zones are just those that are
// heeded. So the box is a point in it.
fn Problem.maze(self, zones: [Size]) -> Arm {
  joints = List.filled_by(@ranges.size, index => {
    (joint, range) = (@arm.joints[index], @ranges[index])
    limits = Range { low: joint.limits.low - range.low, high: joint.limits.high - range.high }
    Joint { ..joint, limits }
  })

  grown = zones.map(zone => Zone {
    name: "",
    spans: List.filled_by(@ranges.size, joint => {
      (span, range) = (@arm.zones[zone].spans[joint], @ranges[joint])
      Range { low: span.low - range.high, high: span.high - range.low }
    }),
  })

  Arm { joints, zones: grown }
}

// The grid's open legs from these offsets. It widens `reach` by where the problem's joint can go
// from here.
fn Problem.explore(self, grid: Grid, offsets: [Int], edit reach: Range) -> List<Leg> {
  reaches = grid.reaches(offsets)
  reach = Range {
    low: min(reach.low, reaches[@joint].low),
    high: max(reach.high, reaches[@joint].high),
  }

  grid.open_legs(offsets, reaches)
}

fn Problem.to_go(self, offsets: [Int]) -> Int {
  nearest = @goals.min_by(goal => (goal - offsets[@joint]).abs()) else panic("there's no goal")
  (nearest - offsets[@joint]).abs()
}

fn Problem.node(self, take offsets: List<Int>, take legs: List<Leg>) -> Node {
  Node { rank: (length(legs) + @to_go(offsets), Int(legs.size)), offsets, legs }
}

fn is_better(a: Node, b: Node) -> Bool { a.rank < b.rank }

// An A* search, which prefers the least travel and then the fewest legs.
fn Problem.best_way(self, grid: Grid, edit reach: Range) -> List<Leg>? {
  var frontier = Heap<Node>(), visited = Set<(List<Int>, Size?)>()
  frontier.push(@node(List.filled(@ranges.size, 0), []), is_better)
  loop {
    node = try frontier.pop(is_better)
    if @goals.has(node.offsets[@joint]) { return node.legs }

    // The joint that moved last matters to the count of legs, since carrying on with it adds none.
    if not visited.add((node.offsets, node.legs.last()?.joint)) { continue }

    for leg in @explore(grid, node.offsets, edit reach) {
      var offsets = copy node.offsets
      offsets[leg.joint] += leg.offset
      frontier.push(@node(offsets, extended(node.legs, leg)), is_better)
    }
  }
}

// The hasty search, which prefers what's nearest to a goal, and then the least travel.
fn Problem.any_way(self, grid: Grid, edit reach: Range) -> List<Leg>? {
  var flood = Flood.new(grid, List.filled(@ranges.size, 0), start => @to_go(start))
  loop {
    Place { pose, rank } = try flood.next_place()
    if rank.to_go == 0 { return way.merged(flood.way_to(pose)) }
    legs = @explore(grid, pose, edit reach)
    flood.spread(pose, legs, (next, leg) => {
      Rank { to_go: @to_go(next), cost: rank.cost + leg.offset.abs() }
    })
  }
}

// A search that heeds only these zones.
fn Problem.solve_among(self, zones: [Size]) -> Outcome {
  (maze, heeded) = (@maze(zones), List.filled_by(zones.size, index => Size(index)))
  stops = List.filled_by(@ranges.size, joint => @stops(joint, zones))
  grid = Grid { arm: maze, zones: heeded, stops }
  var reach = Range.at(0)
  legs = if is_hasty(zones) { @any_way(grid, edit reach) } else { @best_way(grid, edit reach) }

  :found(legs else return :enclosed(Enclosure { zones, reach }))
}

fn Problem.next_zone(self, heeded: [Size], legs: [Leg]) -> Size? {
  heeding.next_zone(heeded, legs, @arm, @ranges)
}

pub fn Problem.solve(self) -> Outcome {
  var zones = List<Size>()
  loop {
    outcome = @solve_among(zones)
    :found(legs) = outcome else return outcome
    zones.push(@next_zone(zones, legs) else return outcome)
  }
}

// The best way so far for one of several problems, and the zones that it heeds.
data Attempt { problem: Size, zones: List<Size>, legs: List<Leg> }

// Returns the joint with the shortest way, and that way. It always works on the attempt that's
// shortest so far, so no time goes to a hard problem while there's an easy one.
pub fn solve_nearest(problems: [Problem]) -> (Size, List<Leg>)? {
  var attempts = List<Attempt>()
  for index, problem in problems {
    if problem.solve_among([]) is :found(legs) {
      attempts.push(Attempt { problem: index, zones: [], legs })
    }
  }

  loop {
    best = attempts.remove(try attempts.find_min_by(attempt => length(attempt.legs)))
    problem = problems[best.problem]
    hit = problem.next_zone(best.zones, best.legs) else return (problem.joint, best.legs)
    zones = best.zones + [hit]
    if problem.solve_among(zones) is :found(legs) {
      attempts.push(Attempt { problem: best.problem, zones, legs })
    }
  }
}

// Returns the way to shift a joint as far toward an offset as it can safely go.
pub fn as_far_as_possible(arm: Arm, ranges: [Range], joint: Size, toward: Int) -> List<Leg> {
  var goal = toward
  loop {
    problem = Problem { arm, ranges, joint, goals: [goal] }
    match problem.solve() {
      :found(legs) => return legs
      :enclosed(enclosure) => goal = if goal < 0 {
        enclosure.reach.low
      } else {
        enclosure.reach.high
      }
    }
  }
}

// Leaves out each zone that the enclosure is closed without, so that the rest all matter.
pub fn Problem.needed_zones(self, enclosure: Enclosure) -> List<Size> {
  heeding.needed_zones(@arm, enclosure.zones, zones => @solve_among(zones) is :enclosed(_))
}
