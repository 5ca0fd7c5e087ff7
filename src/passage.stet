// Finds some safe way between two exact poses, or the zones that close every way.
//
// Each joint can slide into a gap between the zones' spans, so a search of one stop in each gap
// misses nothing. It spreads from both ends, since either may be shut in a small pocket. As in
// search.stet, it begins with no zones, and adds each one only when the way so far runs into it.
import ./arm { Arm }
import ./clearance { gaps }
import ./flood { Flood, Grid, Place, Rank }
import ./heeding
import ./range { Range, exactly }
import ./way { Leg }

// Both poses have to be allowed.
pub data Trip { arm: read Arm, start: [Int], goal: [Int] }

pub type Outcome = found(List<Leg>) | closed(zones: List<Size>)

pub fn distance(from: [Int], to: [Int]) -> Int {
  var total = 0
  for joint, position in from { total += (to[joint] - position).abs() }

  total
}

// Spreads from one more pose, and returns it. That's none once there are no more.
fn spread_toward(other_end: [Int], edit flood: Flood, grid: Grid) -> List<Int>? {
  Place { pose, .. } = try flood.next_place()
  legs = grid.open_legs(pose, grid.reaches(pose))
  flood.spread(pose, legs, (next, _) => Rank { to_go: distance(next, other_end) })
  pose
}

fn Trip.way_among(self, zones: [Size]) -> List<Leg>? {
  stops = List.filled_by(@goal.size, joint => {
    gaps(@arm, Range.at(0), joint, zones).map(gap => gap.nearest_to(@goal[joint]))
  })

  grid = Grid { arm: @arm, zones, stops }
  var outward = Flood.new(grid, @start, pose => distance(pose, @goal))
  var inward = Flood.new(grid, @goal, pose => distance(pose, @start))
  loop {
    from_start = try spread_toward(@goal, edit outward, grid)
    from_goal = try spread_toward(@start, edit inward, grid)
    for pose in [from_start, from_goal] {
      if outward.has_reached(pose) and inward.has_reached(pose) {
        return outward.way_to(pose) + way.undone(inward.way_to(pose))
      }
    }
  }
}

// Makes one leg of the first and of that joint's next, at the time of either, if that's safe.
fn joined(arm: Arm, here: [Range], legs: [Leg]) -> List<Leg>? {
  joint = legs[0].joint
  next = 1 + try legs[1..].find_where(leg => leg.joint == joint)
  offset = legs[0].offset + legs[next].offset
  both: List<Leg> = if offset == 0 { [] } else { [Leg { joint, offset }] }
  for shorter in [both + legs[1..next], legs[1..next] + both] {
    if way.first_zone_on(shorter, arm, copy here) is none { return shorter + legs[next + 1..] }
  }

  none
}

// Takes out the turns that only the grid called for.
fn Trip.straightened(self, take legs: List<Leg>) -> List<Leg> {
  loop {
    count = legs.size
    var here = exactly(@start), done = 0
    while done < legs.size {
      if joined(@arm, here, legs[done..]) is some(rest) {
        legs = legs[..done] + rest
      } else {
        leg = legs[done]
        here[leg.joint] = here[leg.joint].shifted(leg.offset)
        done += 1
      }
    }

    if legs.size == count { return legs }
  }
}

pub fn Trip.first_zone_on(self, legs: [Leg]) -> Size? {
  way.first_zone_on(legs, @arm, exactly(@start))
}

pub fn Trip.find_way(self) -> Outcome {
  var zones = List<Size>()
  loop {
    legs = @way_among(zones) else return :closed(zones)
    hit = heeding.next_zone(zones, legs, @arm, exactly(@start))
    zones.push(hit else return :found(@straightened(legs)))
  }
}

// Leaves out each zone that every way is closed without, so that the rest all matter.
pub fn Trip.needed_zones(self, closing: [Size]) -> List<Size> {
  heeding.needed_zones(@arm, closing, zones => @way_among(zones) is none).sorted()
}
