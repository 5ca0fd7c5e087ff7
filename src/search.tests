import ./helpers/random_worlds { random_maze }
import ./helpers/samples { drill, elbow, leg, rover, shoulder }
import ./models/shifts

// The shoulder is out beyond the wheel, with the elbow up and the drill out.
fn drilling(width: Int) -> List<Range> {
  [Range { low: 1100, high: 1100 + width }, Range.at(400), Range.at(200)]
}

test "a clear way is one leg, to the nearest goal" {
  problem = Problem { arm: rover(), ranges: drilling(50), joint: shoulder, goals: [300, -90] }
  expect problem.solve() == :found([leg(shoulder, -90)])
}

test "other joints move aside by as little as they can" {
  problem = Problem { arm: rover(), ranges: drilling(398), joint: shoulder, goals: [-1100] }
  expect problem.solve()
    == :found([leg(drill, -51), leg(shoulder, -599), leg(elbow, -201), leg(shoulder, -501)])
}

test "a range that's one step too wide to wait between the mast and the wheel is enclosed" {
  problem = Problem { arm: rover(), ranges: drilling(399), joint: shoulder, goals: [-1100] }
  expect problem.solve() is :enclosed(enclosure) and problem.needed_zones(enclosure) == [1, 2]
}

test "a goal beyond a hard stop takes no zone to close it off" {
  problem = Problem { arm: rover(), ranges: drilling(50), joint: shoulder, goals: [651] }
  expect problem.solve() is :enclosed(enclosure) and enclosure.zones == []
}

// Twenty posts along the shoulder's travel, which the elbow has to pass above and below in turn.
fn slalom() -> Arm {
  zones = List.filled_by(20, index => {
    side = if index % 2 == 0 {
      Range { low: -600, high: 100 }
    } else {
      Range { low: 50, high: 900 }
    }

    arm.Zone {
      name: "post",
      spans: [Range.at(80 * (index + 1)), side, Range { low: 0, high: 400 }],
    }
  })

  Arm { ..rover(), zones }
}

test "among many zones, a way is still found exactly when there is one" {
  width = each(78, 79)
  ranges = [Range { low: 1700, high: 1700 + width }, Range.at(0), Range.at(0)]
  problem = Problem { arm: slalom(), ranges, joint: shoulder, goals: [-1700] }
  match problem.solve_among(List.filled_by(20, index => Size(index))) {
    :found(legs) => {
      expect width == 78 and way.first_zone_on(legs, problem.arm, ranges) is none
      expect legs.filter(each => each.joint == shoulder).sum(each => each.offset) == -1700
    }
    :enclosed(_) => expect width == 79
  }
}

// How many zones `solve` has to take in before it has its answer.
fn Problem.zones_heeded(self) -> Int {
  var zones = List<Size>()
  while @solve_among(zones) is :found(legs) and @next_zone(zones, legs) is some(zone) {
    zones.push(zone)
  }

  zones.size
}

// Returns whether there's a way.
fn check_against_steps(problem: Problem) -> Bool {
  reachable = shifts.reachable_offsets(problem.arm, problem.ranges, problem.joint)
  match problem.solve() {
    :found(legs) => {
      var offsets = List.filled(problem.ranges.size, 0)
      for each in legs {
        for _ in 0..each.offset.abs() {
          offsets[each.joint] += each.offset.sign()
          expect shifts.is_clear(problem.arm, problem.ranges, offsets)
        }
      }

      expect problem.goals.has(offsets[problem.joint])
      true
    }
    :enclosed(enclosure) => {
      expect not problem.goals.any(goal => reachable.has(goal))
      expect reachable.keys().all(offset => enclosure.reach.has(offset))
      false
    }
  }
}

test "in mazes that need the hasty search, a safe way is found exactly when single steps find one" {
  var hasty_ways = 0, hasty_enclosures = 0
  for seed in 0..600 {
    journal = random_maze(u64(seed)).journal
    ranges = journal.ranges()
    for joint, range in ranges {
      goals: List<Int> = [journal.arm.joints[joint].switch - range.low]
      problem = Problem { arm: journal.arm, ranges, joint, goals }
      is_open = check_against_steps(problem)
      if problem.zones_heeded() <= max_zones_for_shortest { continue }
      if is_open { hasty_ways += 1 } else { hasty_enclosures += 1 }
    }
  }

  expect hasty_ways >= 25 and hasty_enclosures >= 25
}
