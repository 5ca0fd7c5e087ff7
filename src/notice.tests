// Checks a journal against a simulator that's running, by the notice that it posts.
import io
import sim
import server/scenarios {
  becomes_true, main_host, remove_file, run_command, start_command, wait, write_file,
}
import ./helpers/rig_files { Backup, copy_of, journal_path, truth_path }
import ./helpers/samples { shoulder }
import ./helpers/scenes {
  check_rules, make_moves, mismatch, refusal, start_simulator, true_position, with_rig,
  with_simulator,
}

with scenarios

test "status and plan refuse files that are put back under a simulator, until it has stopped" {
  with_rig(() => {
    arm = start_simulator()
    older = Backup.of("rig")
    commands = ["status rig", "plan rig", "plan rig elbow=5"]
    before = commands.map(command => run_command(command))
    make_moves(["shoulder 200"])
    older.restore()
    for command in commands { expect run_command(command) == mismatch() }

    arm.signal(:kill)
    expect commands.map(command => run_command(command)) == before
    _ = start_simulator()
    make_moves(["shoulder 10"])
    expect check_rules() and true_position(shoulder) == 10
  })
}

test "status and plan are prompt, and slow no move, whatever holds up the simulator" {
  sim.set_max_delay(0ms)
  with_rig(() => {
    arm = start_simulator("--on-loss finish")
    (moving, started) = (start_command("move rig shoulder 800"), Clock.monotonic())
    wait(100ms)
    is_frozen = each(true, false)
    if is_frozen { arm.signal(:stop) } else if each(true, false) { moving.signal(:kill) }
    for _ in 0..20 {
      asked = Clock.monotonic()
      expect run_command("status rig").exit_code == 0 and run_command("plan rig").exit_code == 0
      expect Clock.monotonic() - asked < 50ms
    }

    if is_frozen { arm.signal(:cont) }
    wait(started + 2200ms - Clock.monotonic())
    expect true_position(shoulder) == 800
  })
}

fn simulator_files() -> List<Text> {
  main_host()
    .run_function(() => io.list_names("rig/simulator") catch e { panic("{e}") })
    .filter(name => name != "socket")
    .map(name => "rig/simulator/{name}")
}

test "putting back every file doesn't fool status, even if the newer ones are removed" {
  is_pruned = each(true, false)
  with_simulator(() => {
    older = (simulator_files() + [journal_path]).map(path => (path, copy_of(path)))
    make_moves(["shoulder 200"])
    if is_pruned {
      for path in simulator_files() { remove_file(path) }
    }

    for (path, contents) in older { write_file(path, contents) }
    no_notice = refusal(1, "can't check the journal against the simulator: restart that")
    expect run_command("status rig") == if is_pruned { no_notice } else { mismatch() }
  })
}

test "status refuses the latest files under a simulator that was started from an earlier step" {
  with_rig(() => {
    arm = start_simulator()
    moving = start_command("move rig shoulder 100")
    wait(100ms)
    midway = copy_of(truth_path)
    expect moving.wait_for_exit(1s) == 0
    arm.signal(:kill)
    latest = copy_of(truth_path)
    write_file(truth_path, midway)
    _ = start_simulator()
    write_file(truth_path, latest)
    expect run_command("status rig") == mismatch()
  })
}

test "status is accepted while a simulator starts, and one notice is all that it leaves" {
  sim.set_max_delay(100ms)  // One that takes three seconds to post its notice is given up on.
  with_rig(() => {
    start_simulator().signal(:kill)
    arm = start_command("simulate rig")
    expect simulate(only: [], () => run_command("status rig")).exit_code == 0
    expect becomes_true(1m, () => arm.stdout() == "the simulator is ready\n")
    make_moves(["elbow 5", "elbow 5"])
    expect simulator_files().size == 2
  })
}
