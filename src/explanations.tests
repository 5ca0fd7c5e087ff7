// Reads explanations back as an engineer would, and checks each thing that they say against a
// model.
import ./arm { Arm, Zone }
import ./helpers/random_worlds { World, random_maze, random_world }
import ./journal { Journal }
import ./models/shifts
import ./planner { Plan }
import ./range { Range }
import ./report

fn number(text: Str) -> Int { text.to_int() else panic("{text} is a number") }

fn cut_at(text: Str, words: Str) -> (Str, Str) {
  (before, after) = text.cut_text(words)
  (before, after else panic("\"{text}\" has \"{words}\" in it"))
}

fn Arm.zone_named(self, name: Str) -> Zone {
  @zones.first_where(zone => zone.name == name) else panic("{name} is a zone")
}

// The positions that a risk gives are within the ranges, and hit what it names wherever the joints
// that it leaves out may be.
fn check_risk(arm: Arm, swept: [Range], risk: Str) {
  (obstacle, rest) = cut_at(risk, " (")
  given = Map.of_pairs(rest.trim_suffix(")").split_text(", ").map(part => {
    (name, position) = cut_at(part, " at ")
    (copy name, number(position))
  }))

  for index, joint in arm.joints {
    position = given.get(joint.name)
    if position is some(at) { expect swept[index].has(at) }
    if obstacle == "{joint.name} against its hard stop" {
      expect position is some(at) and not joint.limits.has(at)
    } else if not obstacle.ends_with("hard stop") {
      span = arm.zone_named(obstacle).spans[index]
      expect if position is some(at) { span.has(at) } else { span.covers(joint.limits) }
    }
  }
}

// Whether safe steps can bring an end of the joint's range to its switch, if only these zones
// count.
fn has_way(arm: Arm, ranges: [Range], joint: Size, zones: [Str]) -> Bool {
  fewer = Arm { ..arm, zones: zones.map(name => arm.zone_named(name)) }
  reachable = shifts.reachable_offsets(fewer, ranges, joint)
  [ranges[joint].low, ranges[joint].high].any(end => reachable.has(arm.joints[joint].switch - end))
}

// Returns how many zones it names as closing the way.
fn check_explanation(arm: Arm, ranges: [Range], joint: Size, lines: [Str]) -> Int {
  (name, switch, range) = (arm.joints[joint].name, arm.joints[joint].switch, ranges[joint])
  expect lines[0]
    == "{name} has no safe way from {range.low}..{range.high} to its switch at {switch}:"

  var offsets = List<Int>(), zones = List<Str>()
  for line in lines[1..] {
    if line.strip_prefix("  every way between the hard stops risks ") is some(names) {
      zones = names.split_text(" or ")
      continue
    }

    (steps, risk) = cut_at(cut_at(line, "  moving ").1, " risks ")
    offset = number(steps)
    var swept = copy ranges
    swept[joint] = Range { low: range.low + min(offset, 0), high: range.high + max(offset, 0) }
    check_risk(arm, swept, risk)
    offsets.push(offset)
  }

  // There's a straight move for each side that the switch may be on, and it's no longer than
  // needed.
  (by_low, by_high) = (switch - range.low, switch - range.high)
  expect offsets.sorted()
    == if by_low < 0 { [by_low] } else if by_high > 0 { [by_high] } else { [by_high, by_low] }

  // The zones close every way, and none of them could be left out.
  expect not has_way(arm, ranges, joint, zones)
  for zone in zones {
    expect has_way(arm, ranges, joint, zones.filter(other => other != zone))
  }

  zones.size
}

// What's printed has to end with an explanation for each uncertain joint, and for no other. Returns
// how many zones each of them names.
pub fn check_explanations(arm: Arm, ranges: [Range], printed: Str) -> List<Int> {
  var blocks = List<List<Str>>(), counts = List<Int>()
  for line in printed.lines() {
    if line.contains(" has no safe way ") { blocks.push([]) }
    if edit blocks.last() is some(block) { block.push(line) }
  }

  expect blocks.size == ranges.count(range => not range.is_exact())
  for joint, range in ranges {
    if not range.is_exact() {
      counts.push(check_explanation(arm, ranges, joint, blocks[counts.size]))
    }
  }

  counts
}

// The ranges that a plan's explanations are about: its sure stages succeed, and the others don't.
fn ranges_after(plan: Plan, journal: Journal) -> List<Range> {
  var ranges = journal.ranges()
  for stage in plan.stages {
    for move in stage.moves {
      steps = move.motion.steps
      ranges[move.joint] =
        ranges[move.joint].shifted(if move.motion.direction is :up { steps } else { -steps })
    }

    if stage.is_sure {
      ranges[stage.joint] = Range.at(journal.arm.joints[stage.joint].switch)
    }
  }

  ranges
}

// Returns how many zones each explanation names.
fn check_plan(world: World) -> List<Int> {
  arm = world.journal.arm
  plan = planner.plan(arm, world.journal.ranges())
  check_explanations(arm, ranges_after(plan, world.journal), report.plan_text(arm, plan))
}

test "every joint that a plan leaves uncertain has an explanation that's true" (seed: u64) {
  _ = check_plan(if each(true, false) { random_world(seed) } else { random_maze(seed) })
}

test "explanations are true in fixed worlds that are closed by no zone, by one, and by many" {
  var counts = List<Int>()
  for seed in 0..1000 { counts += check_plan(random_world(u64(seed))) }
  for seed in 0..300 { counts += check_plan(random_maze(u64(seed))) }
  expect counts.count(zones => zones == 0) >= 100 and counts.count(zones => zones == 1) >= 30
  expect counts.count(zones => zones > 5) >= 20 and counts.any(zones => zones > 12)
}
