// Finds some safe way between two exact poses, or the zones that close every way.
//
// Each joint can slide into a gap between the zones' spans, so a search of one stop in each gap
// misses nothing. It spreads from both ends, since either may be shut in a small pocket. As in
// search.stet, it begins with no zones, and adds each one only when the way so far runs into it.
import ./arm { Arm }
import ./clearance { gaps, reaches }
import ./heeding
import ./range { Range, exactly }
import ./way { Leg }

// Both poses have to be allowed.
pub data Trip { arm: read Arm, start: [Int], goal: [Int] }

pub type Outcome = found(List<Leg>) | closed(zones: List<Size>)

pub fn distance(from: [Int], to: [Int]) -> Int {
  var total = 0
  for joint, position in from { total += (to[joint] - position).abs() }

  total
}

// The zones that a search heeds, and each joint's stops in order.
data Grid { arm: read Arm, zones: [Size], stops: List<List<Int>> }

// The poses that have been reached from one end, each with the leg that led to it. Those that are
// nearest to the other end spread first.
data Flood {
  other_end: List<Int>,
  came_by: Map<List<Int>, Leg?> = Map(),
  frontier: Heap<(Int, List<Int>)> = Heap(),
}

fn is_nearer(a: (Int, List<Int>), b: (Int, List<Int>)) -> Bool { a.0 < b.0 }

fn Flood.visit(edit self, take pose: List<Int>, leg: Leg?) {
  if @came_by.has(pose) { return }
  @came_by[pose] = leg
  @frontier.push((distance(pose, @other_end), pose), is_nearer)
}

// Begins by sliding each joint onto the grid.
fn Flood.new(grid: Grid, take pose: List<Int>, other_end: [Int]) -> Flood {
  var flood = Flood { other_end }, last: Leg? = none
  for joint, stops in grid.stops {
    reach = reaches(grid.arm, grid.zones, pose)[joint]
    stop = stops.filter(each => reach.has(each)).min_by(each => (each - pose[joint]).abs())
      else panic("a joint can always slide into a gap")
    if stop == pose[joint] { continue }
    flood.came_by[pose] = last
    last = Leg { joint, offset: stop - pose[joint] }
    pose[joint] = stop
  }

  flood.visit(pose, last)
  flood
}

// Visits the neighbors of one more pose, and returns it. That's none once there are no more.
fn Flood.spread(edit self, grid: Grid) -> List<Int>? {
  (_, pose) = try @frontier.pop(is_nearer)
  for joint, reach in reaches(grid.arm, grid.zones, pose) {
    index = grid.stops[joint].partition_point(stop => stop < pose[joint])
    for neighbor in [index - 1, index + 1] {
      stop = grid.stops[joint].get(neighbor) else continue
      if not reach.has(stop) { continue }
      var next = copy pose
      next[joint] = stop
      @visit(next, Leg { joint, offset: stop - pose[joint] })
    }
  }

  pose
}

fn undone(leg: Leg) -> Leg { Leg { ..leg, offset: -leg.offset } }

fn Flood.way_back(self, take pose: List<Int>) -> List<Leg> {
  var legs = List<Leg>()
  while @came_by.get(pose) is some(some(leg)) {
    legs.push(undone(leg))
    pose[leg.joint] -= leg.offset
  }

  legs
}

fn Trip.way_among(self, zones: [Size]) -> List<Leg>? {
  stops = List.filled_by(@goal.size, joint => {
    gaps(@arm, Range.at(0), joint, zones).map(gap => gap.nearest_to(@goal[joint]))
  })

  grid = Grid { arm: @arm, zones, stops }
  var outward = Flood.new(grid, @start, @goal), inward = Flood.new(grid, @goal, @start)
  loop {
    for pose in [try outward.spread(grid), try inward.spread(grid)] {
      if outward.came_by.has(pose) and inward.came_by.has(pose) {
        return outward.way_back(pose).reversed().map(undone) + inward.way_back(pose)
      }
    }
  }
}

// Makes one leg of the first and of that joint's next, at the time of either, if that's safe.
fn joined(arm: Arm, here: [Range], legs: [Leg]) -> List<Leg>? {
  joint = legs[0].joint
  next = 1 + try legs[1..].find_where(leg => leg.joint == joint)
  offset = legs[0].offset + legs[next].offset
  both: List<Leg> = if offset == 0 { [] } else { [Leg { joint, offset }] }
  for shorter in [both + legs[1..next], legs[1..next] + both] {
    if way.first_zone_on(shorter, arm, copy here) is none { return shorter + legs[next + 1..] }
  }

  none
}

// Takes out the turns that only the grid called for.
fn Trip.straightened(self, take legs: List<Leg>) -> List<Leg> {
  loop {
    count = legs.size
    var here = exactly(@start), done = 0
    while done < legs.size {
      if joined(@arm, here, legs[done..]) is some(rest) {
        legs = legs[..done] + rest
      } else {
        leg = legs[done]
        here[leg.joint] = here[leg.joint].shifted(leg.offset)
        done += 1
      }
    }

    if legs.size == count { return legs }
  }
}

pub fn Trip.first_zone_on(self, legs: [Leg]) -> Size? {
  way.first_zone_on(legs, @arm, exactly(@start))
}

pub fn Trip.find_way(self) -> Outcome {
  var zones = List<Size>()
  loop {
    legs = @way_among(zones) else return :closed(zones)
    hit = heeding.next_zone(zones, legs, @arm, exactly(@start))
    zones.push(hit else return :found(@straightened(legs)))
  }
}

// Leaves out each zone that every way is closed without, so that the rest all matter.
pub fn Trip.needed_zones(self, closing: [Size]) -> List<Size> {
  heeding.needed_zones(@arm, closing, zones => @way_among(zones) is none).sorted()
}
