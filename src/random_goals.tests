// Kills the real `go` and `resume` on small random arms, which may start out uncertain.
import random
import server/scenarios { run_command, start_command, wait }
import ./helpers/random_trips { goal_words, random_pose }
import ./helpers/random_worlds { random_maze, random_world }
import ./helpers/scenes {
  check_rules, install, saved_journal, saved_truth, start_simulator, true_pose, with_machine,
}
import ./models/routes { Sample }

with scenarios

// How the last command went, or what had become of the journey before it.
type Ending = refused | never_began | arrived | resumed | stranded

// Returns whether the command had warned by then.
fn interrupt(command: Str, goal: [Int], edit rng: random.Rng) -> Bool {
  process =
    start_command("{command} --stride {1 + rng.below(9)} --save-every {20 * rng.below(3)}ms")
  wait(1ms * rng.below(400))
  process.signal(:kill)
  wait(1s)
  is_exact = check_rules()
  if process.exit_code() == 0 { expect is_exact and true_pose() == goal }
  process.stdout().contains("warning: ")
}

// Both commands refuse the goal, and name zones that close every way to it.
fn check_goal_closed_off(sample: Sample, words: Str) {
  (before, planned) = (saved_journal(), run_command("plan rig {words}"))
  expect planned.exit_code == 3 and planned.stdout == ""
  expect run_command("go rig {words}") == planned and saved_journal() == before
  names = planned.stderr.trim().trim_prefix("arm: refused: every way to that goal risks ")
  sample.check_closed_by(names.split_text(" or ").map(name => {
    sample.arm.zones.find_where(zone => zone.name == name) else panic("{name} is a zone")
  }))
}

fn check_journey(sample: Sample, edit rng: random.Rng) -> Ending {
  words = goal_words(sample.arm, sample.goal)
  if not sample.has_way() {
    check_goal_closed_off(sample, words)
    return :refused
  }

  planned = run_command("plan rig {words}")
  expect planned.exit_code == run_command("plan rig").exit_code
  received = saved_truth().tally.count
  var has_warned = interrupt("go rig {words}", sample.goal, edit rng)
  if rng.below(2) == 0 and interrupt("resume rig", sample.goal, edit rng) { has_warned = true }
  if saved_journal().goal is none {
    if check_rules() and true_pose() == sample.goal { return :arrived }
    expect saved_truth().tally.count == received
    return :never_began
  }

  exit_code = run_command("resume rig").exit_code
  if check_rules() {
    expect exit_code == 0 and true_pose() == sample.goal and saved_journal().goal is none
    return :resumed
  }

  expect exit_code == 3 and saved_journal().goal == sample.goal
  expect has_warned or planned.exit_code == 3
  :stranded
}

fn check_seed(seed: u64) -> Ending {
  var rng = random.new(~seed)  // The same seed would draw the switches again, as the goal.
  world = if seed % 4 == 0 { random_maze(seed) } else { random_world(seed) }
  install(world)
  simulator = start_simulator(if rng.below(2) == 0 { "--on-loss stop" } else { "--on-loss finish" })
  arm = world.journal.arm
  ending =
    check_journey(Sample { arm, start: true_pose(), goal: random_pose(arm, edit rng) }, edit rng)
  simulator.signal(:kill)
  ending
}

test "after kills with no warning, resume reaches any goal that plan could" (seed: u64) {
  with_machine(() => _ = check_seed(seed))
}

test "resume keeps its promise after kills on 400 fixed journeys, which end in every way" {
  set_time_limit(120s)
  with_machine(() => {
    endings = List.filled_by(400, seed => check_seed(u64(seed)))
    expect Ending.all.all(ending => endings.count(each => each == ending) >= 5)
    expect endings.count(ending => ending == :resumed) >= 100
  })
}
