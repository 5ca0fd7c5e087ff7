// Compares recovery with a model that tries every sequence of single steps, on small random arms.
import random
import server/scenarios { run_command, start_command, wait }
import ./explanations { check_explanations }
import ./helpers/random_worlds { World, random_maze, random_world }
import ./helpers/scenes {
  check_rules, install, recovery_warning, saved_journal, saved_truth, start_simulator, with_machine,
}
import ./models/recoveries { Belief, most_certain }
import ./models/shifts
import ./planner

fn beliefs_in(world: World) -> List<Belief> {
  List.filled_by(world.journal.tracks.size, joint => {
    range = world.journal.tracks[joint].range()
    Belief { truth: world.mechanism.motors[joint].position, low: range.low, high: range.high }
  })
}

// Follows the planner with whole moves and no files, which is quick enough for many worlds. Returns
// the number of joints that stay uncertain.
fn check_planner(take world: World) -> Int {
  arm = copy world.journal.arm
  start = beliefs_in(world)

  loop {
    plan = planner.plan(arm, world.journal.ranges())
    if plan.stages.flat_map(stage => stage.moves).any(move => world.complete(move)) { continue }

    ranges = world.journal.ranges()
    certain = ranges.count(range => range.is_exact())
    expect certain == most_certain(arm, start)
    expect plan.blockages.size == arm.joints.size - certain
    expect plan.blockages.all(blockage => blockage.range == ranges[blockage.joint])
    return plan.blockages.size
  }
}

test "recovery is safe, and makes as many joints certain as any moves could" (seed: u64) {
  _ = check_planner(random_world(seed))
}

test "the planner recovers all that it could in 1,000 fixed worlds, of which many are blocked" {
  blocked =
    List.filled_by(1000, seed => check_planner(random_world(u64(seed)))).count(left => left > 0)
  expect 50 <= blocked <= 500
}

fn saved_widths() -> List<Int> {
  saved_journal().ranges().map(range => range.high - range.low)
}

fn saved_sure_joints() -> Set<Int> {
  journal = saved_journal()
  shifts.sure_joints(journal.arm, journal.ranges())
}

fn interrupt_recovery(command: Str, stride: Int, delay: Duration) {
  (before, were_sure) = (saved_widths(), saved_sure_joints())
  process = start_command(command)
  wait(delay)
  process.signal(:kill)
  wait(1s)
  _ = check_rules()
  for joint, width in saved_widths() { expect width <= before[joint] + stride }
  expect saved_sure_joints().has_all(were_sure) or process.stdout().contains(recovery_warning)
}

// Runs the real `recover`, in strides, and half of the time kills a first try. Returns the number
// of joints that stay uncertain.
fn check_program(world: World, seed: u64) -> Int {
  var rng = random.new(seed)
  install(world)
  simulator = start_simulator(if rng.below(2) == 0 { "--on-loss stop" } else { "--on-loss finish" })
  stride = 1 + rng.below(5)
  command = "recover rig --stride {stride} --save-every {20 * rng.below(3)}ms"
  if rng.below(2) == 0 {
    interrupt_recovery(command, stride, delay: 1ms * rng.below(300))
  }

  arm = world.journal.arm
  start = beliefs_in(World { journal: saved_journal(), mechanism: saved_truth() })
  planned = run_command("plan rig")
  recovered = run_command(command)
  simulator.signal(:kill)

  uncertain = saved_widths().count(width => width > 0)
  expect arm.joints.size - uncertain == most_certain(arm, start)
  expect recovered.exit_code == if check_rules() { 0 } else { 3 }
  expect planned.exit_code == 3 or (planned.exit_code == 0 and uncertain == 0)
  _ = check_explanations(arm, saved_journal().ranges(), recovered.stdout)
  uncertain
}

test "recover makes certain all that it could, at any stride and after a kill" (seed: u64)
    with scenarios {
  with_machine(() => _ = check_program(random_world(seed), seed))
}

test "recover does all that it could in 200 fixed worlds, many of them blocked" with scenarios {
  with_machine(() => {
    left = List.filled_by(200, seed => check_program(random_world(u64(seed)), u64(seed)))
    expect 10 <= left.count(joints => joints > 0) <= 100
  })
}

test "recover makes certain all that it could in a maze" (seed: u64) with scenarios {
  with_machine(() => _ = check_program(random_maze(seed), seed))
}

test "the planner recovers all that it could in 200 fixed mazes" {
  blocked =
    List.filled_by(200, seed => check_planner(random_maze(u64(seed)))).count(left => left > 0)
  expect 20 <= blocked <= 150
}
