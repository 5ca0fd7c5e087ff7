// Spreads over a grid of poses from one of them, and remembers the way to each.
//
// It may have to visit every pose that it can reach, so it keeps only the first leg that leads to
// each. The ways that it finds are safe, but needn't be short.
import ./arm { Arm }
import ./clearance
import ./range { Range }
import ./way { Leg }

// The zones that a search heeds, and the positions at which each joint may stop, in order.
pub data Grid { arm: read Arm, zones: [Size], stops: List<List<Int>> }

// Where each joint can go from a pose in one move.
pub fn Grid.reaches(self, pose: [Int]) -> List<Range> { clearance.reaches(@arm, @zones, pose) }

// The legs from a pose to each joint's next stop, each way, that are within the pose's reaches.
pub fn Grid.open_legs(self, pose: [Int], reaches: [Range]) -> List<Leg> {
  var legs = List<Leg>()
  for joint, position in pose {
    index = @stops[joint].partition_point(stop => stop < position)
    for neighbor in [index - 1, index + 1] {
      stop = @stops[joint].get(neighbor) else continue
      if reaches[joint].has(stop) { legs.push(Leg { joint, offset: stop - position }) }
    }
  }

  legs
}

// A flood spreads first from what has the least to go, and in a tie from what has the least cost.
pub data Rank { to_go: Int, cost: Int = 0 }

// A pose that has been reached, and has yet to be spread from.
pub data Place { pose: List<Int>, rank: Rank }

fn goes_first(a: Place, b: Place) -> Bool {
  (a.rank.to_go, a.rank.cost) < (b.rank.to_go, b.rank.cost)
}

pub type Flood { came_by: Map<List<Int>, Leg?> = Map(), frontier: Heap<Place> = Heap() }

// Begins by sliding each joint onto the grid, if it isn't there already.
pub fn Flood.new(grid: Grid, take pose: List<Int>, to_go: fn([Int]) -> Int) -> Flood {
  var flood = Flood {}
  flood.came_by[pose] = none
  for joint, stops in grid.stops {
    if stops.has(pose[joint]) { continue }
    reach = grid.reaches(pose)[joint]
    stop = stops.filter(each => reach.has(each)).min_by(each => (each - pose[joint]).abs())
      else panic("a joint can always slide into a gap")
    leg = Leg { joint, offset: stop - pose[joint] }
    pose[joint] = stop
    flood.came_by[pose] = leg
  }

  flood.frontier.push(Place { rank: Rank { to_go: to_go(pose) }, pose }, goes_first)
  flood
}

// The place to spread from next. That's none once there are no more.
pub fn Flood.next_place(edit self) -> Place? { @frontier.pop(goes_first) }

// Takes each of these legs from a pose, unless it leads to one that has been reached.
pub fn Flood.spread(edit self, take pose: List<Int>, legs: [Leg], rank_of: fn([Int], Leg) -> Rank) {
  for leg in legs {
    pose[leg.joint] += leg.offset
    if not @came_by.has(pose) {
      @came_by[pose] = leg
      @frontier.push(Place { rank: rank_of(pose, leg), pose }, goes_first)
    }

    pose[leg.joint] -= leg.offset
  }
}

pub fn Flood.has_reached(self, pose: [Int]) -> Bool { @came_by.has(pose) }

// The legs that led from the first pose to one that has been reached.
pub fn Flood.way_to(self, take pose: List<Int>) -> List<Leg> {
  var legs = List<Leg>()
  while @came_by.get(pose) is some(some(leg)) {
    legs.push(leg)
    pose[leg.joint] -= leg.offset
  }

  legs.reverse()
  legs
}
