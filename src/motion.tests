// Steps a joint one step at a time, past a switch at 0, and returns each position that it was at.
fn walk(start: Int, offset: Int, stops_at_switch: Bool) -> List<Int> {
  var position = start
  var visited: List<Int> = [start]
  while position != start + offset and not (stops_at_switch and position == 0) {
    position += offset.sign()
    visited.push(position)
  }

  visited
}

fn hull(positions: [Int]) -> Range? {
  Range { low: try positions.min(), high: try positions.max() }
}

test "every small motion matches a joint that's stepped from each start" {
  stops_at_switch = each(false, true)
  offset = each(-6..=6)
  motion = Motion.by(offset, stops_at_switch)
  for low in -4..=4 {
    for high in low..=4 {
      walks = List.filled_by(high - low + 1, index => walk(low + index, offset, stops_at_switch))
      ends = walks.filter(path => path.size == offset.abs() + 1).map(path => path[offset.abs()])
      expect motion.sweep(Range { low, high }, 0) == hull(walks.flat_map(path => path))
      expect motion.destination(Range { low, high }, 0) == hull(ends)
    }
  }
}
