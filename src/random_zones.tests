// Adds and takes away random zones on small random arms, and asks the models what should happen.
import random
import server/scenarios { run_command }
import ./arm { Arm, Zone }
import ./explanations { check_explanations }
import ./helpers/random_trips { random_pose }
import ./helpers/random_worlds { World, random_maze, random_world }
import ./helpers/scenes {
  check_rules, install, saved_journal, saved_truth, start_simulator, true_pose, with_machine,
}
import ./mechanism { Mechanism }
import ./models/routes { Sample }
import ./models/shifts
import ./range { Range }

with scenarios

type Verdict = added | name_in_use | occupied | shuts_off_goal | taken_away | not_added

// Returns a zone, and the words for it. Many are on the switches, as no description's can be.
fn random_zone(arm: Arm, name: Str, edit rng: random.Rng) -> (Zone, Text) {
  var spans = arm.joints.map(joint => joint.limits), words = ""
  (named, is_on_switches) = (rng.below(spans.size), rng.below(3) == 0)
  for index, joint in arm.joints {
    if index != named and rng.below(3) == 0 { continue }
    middle = if is_on_switches { Int(joint.switch) } else { rng.below(joint.limits.high + 1) }
    spans[index] = Range { low: middle - rng.below(2), high: middle + rng.below(3) }
    words = " {joint.name}={spans[index].low}..{spans[index].high}{words}"
  }

  (Zone { name, spans }, words)
}

fn is_sure_of_goal(arm: Arm, world: World) -> Bool {
  goal = world.journal.goal else return false
  shifts.sure_joints(arm, world.journal.ranges()).size == arm.joints.size
    and Sample { arm, start: true_pose(), goal }.has_way()
}

fn check_forbid(edit arm: Arm, world: World, name: Str, edit rng: random.Rng) -> Verdict {
  (zone, words) = random_zone(arm, name, edit rng)
  wider = Arm { ..arm, zones: arm.zones + [zone] }
  (verdict, exit_code) = if arm.zones.any(each => each.name == name) {
    (Verdict.name_in_use, 2)
  } else if not shifts.is_clear(wider, world.journal.ranges(), arm.joints.map(_ => 0)) {
    (Verdict.occupied, 3)
  } else if is_sure_of_goal(arm, world) and not is_sure_of_goal(wider, world) {
    (Verdict.shuts_off_goal, 0)
  } else {
    (Verdict.added, 0)
  }

  result = run_command("forbid rig {name}{words}")
  expect result.exit_code == exit_code and result.stdout == ""
  expect if exit_code == 0 { result.stderr == "" } else { result.stderr.contains("\"{name}\"") }
  if exit_code == 0 { arm = wider }
  verdict
}

fn check_allow(edit arm: Arm, world: World, name: Str) -> Verdict {
  is_added = arm.zones.any(zone => zone.name == name)
    and not world.journal.arm.zones.any(zone => zone.name == name)
  expect run_command("allow rig {name}").exit_code == if is_added { 0 } else { 2 }
  if not is_added { return :not_added }
  arm.zones.retain(zone => zone.name != name)
  :taken_away
}

// The simulator is given the added zones here, so that it would count a collision with one.
fn check_carrying_on(arm: Arm, world: World) {
  install(World { journal: saved_journal(), mechanism: Mechanism { ..world.mechanism, arm } })
  simulator = start_simulator()
  if is_sure_of_goal(arm, world) {
    expect run_command("resume rig").exit_code == 0
    expect check_rules() and true_pose() == world.journal.goal
  } else {
    if world.journal.goal is not none { expect run_command("plan rig").exit_code == 3 }
    recovered = run_command("recover rig")
    expect recovered.exit_code == if check_rules() { 0 } else { 3 }
    ranges = saved_journal().ranges()
    expect shifts.sure_joints(arm, world.journal.ranges()).all(joint => ranges[joint].is_exact())
    _ = check_explanations(arm, ranges, recovered.stdout)
    expect saved_journal().goal == world.journal.goal
  }

  simulator.signal(:kill)
}

fn check_seed(seed: u64) -> List<Verdict> {
  var rng = random.new(~seed)
  var world = if seed % 8 == 0 { random_maze(seed) } else { random_world(seed) }
  var arm = copy world.journal.arm, verdicts = List<Verdict>()
  if rng.below(2) == 0 { world.journal.aim(random_pose(arm, edit rng)) }
  install(world)
  for _ in 0..8 {
    name = ["z0", "a", "b", "c", "d"][rng.below(5)]
    verdicts.push(
      if rng.below(3) == 0 {
        check_allow(edit arm, world, name)
      } else {
        check_forbid(edit arm, world, name, edit rng)
      }
    )

    saved = saved_journal()
    expect saved.arm == arm and saved_truth() == world.mechanism
    expect saved.tracks == world.journal.tracks and saved.goal == world.journal.goal
  }

  check_carrying_on(arm, world)
  verdicts
}

test "zones come and go as the models say, and resume reaches any goal that they leave open" (
  seed: u64,
) {
  with_machine(() => _ = check_seed(seed))
}

test "forbid and allow match the models in 400 fixed worlds, in which every answer is common" {
  set_time_limit(120s)
  with_machine(() => {
    verdicts = List.filled_by(400, seed => check_seed(u64(seed))).flat_map(each => each)
    expect Verdict.all.all(verdict => verdicts.count(each => each == verdict) >= 30)
  })
}
