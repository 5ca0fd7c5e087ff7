// Helpers for the tests that run the real main on a simulated machine.
import io
import server/scenarios {
  CommandResult, HostProcess, becomes_true, main_host, run_command, start_command, wait, write_file,
}
import ../journal { Journal }
import ../main as program
import ../mechanism { Mechanism }
import ../rig
import ../store { Store }
import ./random_worlds { World }
import ./rig_files { copy_of, journal_path }
import ./samples { bulkhead_json, floor_json, gate_json, rover_json }

pub const recovery_warning =
  "warning: a kill during this recovery may leave a joint with no safe way\n"

pub const route_warning = "warning: a kill on this route may leave a joint with no safe way\n"

pub fn with_machine(scene: fn()) {
  scenarios.run(program.main, autostart: false, files: [("rover.json", rover_json)], scene)
}

pub fn with_rig(scene: fn()) {
  with_machine(() => {
    expect run_command("init rig rover.json") == CommandResult {}
    scene()
  })
}

pub fn with_bulkhead(scene: fn()) {
  with_machine(() => {
    write_file("bulkhead.json", gate_json(speed: 100, more_zones: [floor_json, bulkhead_json]))
    expect run_command("init rig bulkhead.json") == CommandResult {}
    scene()
  })
}

// Makes a rig of this world, in place of any that's there.
pub fn install(world: World) {
  main_host().run_function(() => {
    {
      io.remove_tree("rig")
      rig.create("rig", world.journal.arm)
      Store.lock("rig", :controller).save(world.journal)
      Store.lock("rig", :simulator).save(world.mechanism)
    } catch e {
      panic("{e}")
    }
  })
}

pub fn start_simulator(options: Str = "", folder: Str = "rig") -> HostProcess {
  process = start_command("simulate {folder} {options}")
  expect becomes_true(5s, () => process.stdout() == "the simulator is ready\n")
  process
}

pub fn with_simulator(scene: fn()) {
  with_rig(() => {
    _ = start_simulator()
    scene()
  })
}

pub fn refusal(exit_code: Int, message: Str) -> CommandResult {
  CommandResult { exit_code, stderr: "arm: {message}\n" }
}

// What a command says of a journal and an arm that aren't from the same moment of the same rig.
pub fn mismatch() -> CommandResult {
  refusal(1, "the journal doesn't match the moves that the arm has made")
}

pub fn make_moves(moves: [Str]) {
  for move in moves { expect run_command("move rig {move}").exit_code == 0 }
}

pub fn kill_after(delay: Duration, command: Str) {
  process = start_command(command)
  wait(delay)
  process.signal(:kill)
  expect process.wait_for_exit(1s) is not none
}

// Leaves the shoulder at 1100..1100 + width, beyond the wheel, with the elbow up and the drill out.
pub fn lose_shoulder(width: Int) {
  make_moves(["shoulder 600", "elbow 400", "shoulder 500", "drill 200"])
  kill_after(200ms, "move rig shoulder {width} --save-every 1h")
}

pub fn saved_journal(folder: Str = "rig") -> Journal {
  main_host().run_function(() => rig.read_journal("./{folder}") catch e { panic("{e}") })
}

pub fn saved_truth(folder: Str = "rig") -> Mechanism {
  main_host().run_function(() => rig.read_truth("./{folder}") catch e { panic("{e}") })
}

pub fn true_position(joint: Size) -> Int { saved_truth().motors[joint].position }

pub fn true_pose() -> List<Int> { saved_truth().motors.map(motor => motor.position) }

// Compares the two saved files, and returns whether every joint is known exactly.
pub fn check_rules() -> Bool {
  (saved, truth) = (saved_journal(), saved_truth())
  expect truth.collisions == 0
  for joint, motor in truth.motors {
    expect saved.tracks[joint].range().has(motor.position)
    expect saved.tracks[joint].travel() >= motor.travel
  }

  saved.ranges().all(range => range.is_exact())
}

// A `forbid` or an `allow` succeeds quietly, and changes no range, travel or goal.
pub fn check_zones_change(command: Str) {
  before = (saved_journal().tracks, saved_journal().goal)
  expect run_command(command) == CommandResult {}
  expect (saved_journal().tracks, saved_journal().goal) == before
}

pub fn check_refusal_keeps_journal(command: Str, exit_code: Int, message: Str) {
  before = copy_of(journal_path)
  expect run_command(command) == refusal(exit_code, message)
  expect copy_of(journal_path) == before
}

// Which of the drill's positions 1, 2 and 3 are forbidden.
pub fn forbidden_drill_positions() -> List<Int> {
  [1, 2, 3].filter(position => {
    planned = run_command("plan rig drill={position}")
    expect planned.exit_code is 0 | 3
    planned.stderr.contains("(drill at {position})")
  })
}
