// Watches every move of the real `recover` and `go`, and asks a model what a kill during it could
// cost.
import random
import server/scenarios { run_command, start_command, wait }
import ./arm { Arm }
import ./helpers/random_trips { goal_words, random_pose }
import ./helpers/random_worlds { World, random_maze, random_world }
import ./helpers/scenes {
  check_rules, install, recovery_warning, route_warning, saved_journal, saved_truth,
  start_simulator, with_machine,
}
import ./models/kills { after_step, costs_a_way }
import ./motion { Motion, Move }
import ./range { Range }

with scenarios

// Reads a line such as "j1 -5 or until its switch".
fn printed_move(arm: Arm, line: Str) -> Move? {
  words = line.words().list()
  offset = try (try words.get(1)).to_int()
  joint = try arm.joints.find_where(each => each.name == words[0])
  Move { joint, motion: Motion.by(offset, stops_at_switch: words.size > 2) }
}

// Takes the printed moves a step at a time, and returns whether any step is risky.
fn has_risky_step(arm: Arm, take ranges: List<Range>, plan: Str) -> Bool {
  for move in plan.lines().filter_map(line => printed_move(arm, line)) {
    for _ in 0..move.motion.steps {
      if costs_a_way(arm, ranges, move, 1) { return true }
      switch = arm.joints[move.joint].switch
      ranges[move.joint] = after_step(ranges[move.joint], move.motion, switch) else break
    }
  }

  false
}

// Returns whether the plan has a warning.
fn check_warning(command: Str, warning: Str) -> Bool {
  (journal, plan) = (saved_journal(), run_command(command).stdout)
  should_warn = has_risky_step(journal.arm, journal.ranges(), plan)
  expect plan.count(warning) == if should_warn { 1 } else { 0 }
  expect plan.ends_with(warning) == should_warn
  should_warn
}

fn check_plan(world: World) -> Bool {
  install(world)
  check_warning("plan rig", recovery_warning)
}

// A move that a command has saved, the ranges that it starts from, and what had been printed by
// then.
data Sighting { move: Move, ranges: List<Range>, printed: Text }

// A move lasts for at least a tick of the simulator's, so this looks often enough to see them all.
fn watch(command: Str, stride: Int) -> (List<Sighting>, Text) {
  simulator = start_simulator()
  received = saved_truth().tally.count
  var sightings = List<Sighting>(), latest = saved_journal().in_doubt
  process = start_command("{command} --stride {stride} --save-every 1h")
  while process.exit_code() is none {
    journal = saved_journal()
    if journal.in_doubt is some(move) and move != latest {
      latest = move
      var ranges = journal.ranges()
      ranges[move.joint] = journal.tracks[move.joint].confirmed_range
      sightings.push(Sighting { move, ranges, printed: process.stdout() })
    }

    wait(10ms)
  }

  simulator.signal(:kill)
  expect saved_truth().tally.count == received + sightings.size
  (sightings, process.stdout())
}

// What a command did about its risks.
data Caution { shortened: Bool, warned: Bool }

fn check_strides(command: Str, stride: Int, warning: Str) -> Caution {
  arm = saved_journal().arm
  (sightings, output) = watch(command, stride)
  var caution = Caution { shortened: false, warned: false }, announced = 0, left = 0
  for Sighting { move, ranges, printed } in sightings {
    planned = printed.lines().filter_map(line => printed_move(arm, line))
    if planned.size > announced {
      (announced, left) = (planned.size, planned[announced].motion.steps)
    }

    (steps, whole) = (move.motion.steps, min(left, stride))
    expect steps <= whole
    if costs_a_way(arm, ranges, move, steps) {
      expect steps == 1
      caution.warned = true
    } else if steps < whole {
      expect costs_a_way(arm, ranges, move, steps + 1)
      caution.shortened = true
    }

    expect printed.contains(warning) == caution.warned
    left -= steps
  }

  expect output.count(warning) == if caution.warned { 1 } else { 0 }
  caution
}

fn check_recovery(world: World, stride: Int) -> Caution {
  install(world)
  check_strides("recover rig", stride, recovery_warning)
}

fn drawn_world(seed: u64) -> World {
  if seed % 4 == 0 { random_maze(seed) } else { random_world(seed) }
}

type DrawnStride = Int where 1 <= it <= 9

test "each move is as long as it can be without risk, or one step after a warning" (
  seed: u64,
  stride: DrawnStride,
) {
  with_machine(() => _ = check_recovery(drawn_world(seed), stride))
}

test "recover's strides are right in 500 fixed worlds, where many are shortened and many warn" {
  with_machine(() => {
    cautions = List.filled_by(500, seed => check_recovery(drawn_world(u64(seed)), 2 + seed % 7))
    expect 20 <= cautions.count(caution => caution.shortened) <= 200
    expect 20 <= cautions.count(caution => caution.warned) <= 200
  })
}

test "a plan ends with the warning exactly when one of its steps is risky" (seed: u64) {
  with_machine(() => _ = check_plan(drawn_world(seed)))
}

test "of 300 fixed plans, just those with a risky step warn, and many do" {
  with_machine(() => {
    warnings = List.filled_by(300, seed => check_plan(drawn_world(u64(seed))))
    expect 20 <= warnings.count(has_warned => has_warned) <= 150
  })
}

// Goes to one random pose, and watches the route from there to another. That's none if recovery is
// blocked.
fn check_route(seed: u64, stride: Int) -> Caution? {
  world = if seed % 4 == 0 { random_world(seed) } else { random_maze(seed) }
  arm = world.journal.arm
  var rng = random.new(~seed)
  install(world)
  simulator = start_simulator()
  _ = run_command("go rig {goal_words(arm, random_pose(arm, edit rng))}")
  simulator.signal(:kill)
  if not check_rules() { return none }

  goal = goal_words(arm, random_pose(arm, edit rng))
  plan_warned = check_warning("plan rig {goal}", route_warning)
  caution = check_strides("go rig {goal}", stride, route_warning)
  expect caution.warned == plan_warned
  caution
}

test "a route's risky moves are shortened, and plan and go warn of a risky step" (
  seed: u64,
  stride: DrawnStride,
) {
  with_machine(() => _ = check_route(seed, stride))
}

test "go's strides are right on 400 fixed routes, where many are shortened and many warn" {
  set_time_limit(120s)
  with_machine(() => {
    cautions = List.filled_by(400, seed => check_route(u64(seed), 2 + seed % 7))
    expect cautions.count(caution => caution?.shortened == true) >= 20
    expect cautions.count(caution => caution?.warned == true) >= 20
  })
}
