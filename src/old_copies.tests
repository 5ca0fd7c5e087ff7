// Puts old copies of a rig's files back, which no checksum would notice.
import io
import sim
import server/scenarios {
  becomes_true, main_host, remove_file, run_command, start_command, wait, write_file,
}
import ./helpers/rig_files { Backup, copy_of, journal_path, truth_path }
import ./helpers/samples { rover_json, shoulder }
import ./helpers/scenes {
  check_rules, kill_after, make_moves, mismatch, refusal, saved_journal, saved_truth,
  start_simulator, true_position, with_rig, with_simulator,
}

with scenarios

fn check_nothing_moves() {
  before = (saved_journal(), saved_truth())
  for command in [
    "move rig shoulder 600",
    "recover rig",
    "forbid rig rock drill=9..9",
    "allow rig rock",
  ] {
    expect run_command(command) == mismatch()
  }

  expect (saved_journal(), saved_truth()) == before
}

test "an older journal can't swing the forearm into the mast, and the latest one still works" {
  with_simulator(() => {
    older = copy_of(journal_path)
    make_moves(["elbow 400"])
    latest = copy_of(journal_path)
    write_file(journal_path, older)
    check_nothing_moves()

    write_file(journal_path, latest)
    make_moves(["elbow -400", "shoulder 600"])
    expect check_rules()
  })
}

test "an older journal is refused even if the arm is back where it was, or the moves were alike" {
  later: List<Str> = each(["elbow 20"], ["elbow -20", "elbow 20"])
  with_simulator(() => {
    make_moves(["elbow 20"])
    older = copy_of(journal_path)
    make_moves(later)
    write_file(journal_path, older)
    check_nothing_moves()
  })
}

test "a copy from the middle of the last move is still true, and is believed" {
  save_every = each("0s", "1h")
  with_simulator(() => {
    moving = start_command("move rig elbow 100 --save-every {save_every}")
    wait(100ms)
    midway = copy_of(journal_path)
    expect moving.wait_for_exit(1s) == 0
    write_file(journal_path, midway)
    expect not check_rules()
    expect run_command("recover rig").exit_code == 0 and check_rules()
  })
}

test "a move that never reached the arm isn't mistaken for the one that took its place" {
  with_rig(() => {
    // This simulator dies before it has saved anything of the move.
    arm = start_simulator()
    moving = start_command("move rig elbow 5")
    while saved_journal().in_doubt is none { wait(1ms) }
    main_host().set_disk_fault(:stalled("rig/simulator"))
    wait(100ms)
    moving.signal(:kill)
    arm.signal(:kill)
    main_host().set_disk_fault(:ok)
    expect saved_journal().in_doubt is not none and saved_truth().tally.count == 0
    unsent = copy_of(journal_path)

    _ = start_simulator()
    make_moves(["elbow 400"])
    write_file(journal_path, unsent)
    check_nothing_moves()
  })
}

test "a simulator that's put back to before a reported move is refused" {
  with_rig(() => {
    older = copy_of(truth_path)
    arm = start_simulator()
    if each(true, false) {
      make_moves(["elbow 400"])
    } else {
      kill_after(100ms, "move rig elbow 400 --save-every 0s")
    }

    arm.signal(:kill)
    write_file(truth_path, older)
    _ = start_simulator()
    check_nothing_moves()
  })
}

test "both files are refused if they're put back under a simulator that has moved on" {
  with_simulator(() => {
    older = Backup.of("rig")
    make_moves(["elbow 400"])
    older.restore()
    check_nothing_moves()
  })
}

test "status and plan refuse them too, until that simulator has stopped" {
  with_rig(() => {
    arm = start_simulator()
    older = Backup.of("rig")
    commands = ["status rig", "plan rig", "plan rig elbow=5"]
    before = commands.map(command => run_command(command))
    make_moves(["shoulder 200"])
    older.restore()
    for command in commands { expect run_command(command) == mismatch() }

    arm.signal(:kill)
    expect commands.map(command => run_command(command)) == before
    _ = start_simulator()
    make_moves(["shoulder 10"])
    expect check_rules() and true_position(shoulder) == 10
  })
}

test "an arm from the middle of a finished move can't put the drill into the deck" {
  with_rig(() => {
    arm = start_simulator()
    moving = start_command("move rig shoulder 800")
    wait(1s)
    midway = copy_of(truth_path)
    expect moving.wait_for_exit(5s) == 0
    arm.signal(:kill)
    latest = copy_of(truth_path)

    write_file(truth_path, midway)
    stale_arm = start_simulator()
    for command in ["status rig", "plan rig", "move rig drill 200"] {
      expect run_command(command) == mismatch()
    }

    check_nothing_moves()
    stale_arm.signal(:kill)

    write_file(truth_path, latest)
    _ = start_simulator()
    make_moves(["drill 200"])
    expect check_rules()
  })
}

test "an arm has to be at or beyond the saved progress, and narrows no range by being beyond it" {
  with_rig(() => {
    arm = start_simulator()
    moving = start_command("move rig shoulder 800")
    var copies = List<(Int, List<u8>)>()
    for _ in 0..70 {
      wait(10ms)
      copies.push((true_position(shoulder), copy_of(truth_path)))
    }

    moving.signal(:kill)
    arm.signal(:kill)
    (saved, status) = (saved_journal().ranges()[shoulder].low, run_command("status rig"))
    positions = copies.map(((position, _)) => position)
    expect positions.has(saved - 8) and positions.has(saved) and positions.has(saved + 8)
    for (position, truth) in copies {
      write_file(truth_path, truth)
      expect run_command("status rig") == if position >= saved { status } else { mismatch() }
    }
  })
}

test "an arm from the middle of a move is still refused once the next move is in doubt" {
  with_rig(() => {
    arm = start_simulator()
    moving = start_command("move rig shoulder 100")
    wait(100ms)
    midway = copy_of(truth_path)
    expect moving.wait_for_exit(1s) == 0
    kill_after(100ms, "move rig elbow 400 --save-every 1h")
    expect saved_journal().in_doubt is not none
    arm.signal(:kill)

    write_file(truth_path, midway)
    _ = start_simulator()
    check_nothing_moves()
  })
}

test "status is accepted at every moment of a move" {
  with_simulator(() => {
    moving = start_command("move rig shoulder 400 --save-every 0s")
    while moving.exit_code() is none { expect run_command("status rig").exit_code == 0 }
    expect moving.exit_code() == 0
  })
}

test "a new rig's journal isn't taken for that of another, whose mast is somewhere else" {
  with_simulator(() => {
    write_file("other.json", rover_json.replace("[300, 500]", "[700, 800]"))
    expect run_command("init other other.json").exit_code == 0
    write_file(journal_path, copy_of("other/controller/journal"))
    check_nothing_moves()
  })
}

test "a journal from another rehearsal is refused, though it ended with the same move" {
  with_rig(() => {
    first = Backup.of("rig")
    arm = start_simulator()
    make_moves(["elbow 100", "drill 5"])
    other = copy_of(journal_path)
    arm.signal(:kill)

    // The whole rig is put back, and rehearsed again with the elbow higher.
    first.restore()
    _ = start_simulator()
    make_moves(["elbow 400", "drill 5"])
    write_file(journal_path, other)
    check_nothing_moves()
  })
}

test "status and plan don't say that the elbow is home when it has moved since the journal's copy" {
  with_rig(() => {
    older = copy_of(journal_path)
    arm = start_simulator()
    make_moves(["elbow 400"])
    if each(true, false) { arm.signal(:kill) }
    write_file(journal_path, older)
    expect run_command(each("status rig", "plan rig")) == mismatch()
  })
}

test "a move that's made while status is between its two files isn't taken for a mismatch" {
  with_rig(() => {
    older = copy_of(journal_path)
    arm = start_simulator()
    make_moves(["elbow 400"])
    arm.signal(:kill)
    (latest, expected) = (copy_of(journal_path), run_command("status rig").stdout)

    // It reads the journal from before the move, and then the tally from after it.
    write_file(journal_path, older)
    main_host().set_disk_fault(:stalled("rig/simulator"))
    watcher = start_command("status rig")
    wait(100ms)
    write_file(journal_path, latest)
    main_host().set_disk_fault(:ok)
    expect watcher.wait_for_exit(1s) == 0 and watcher.stdout() == expected
  })
}

test "status and plan are prompt, and slow no move, whatever holds up the simulator" {
  sim.set_max_delay(0ms)
  with_rig(() => {
    arm = start_simulator("--on-loss finish")
    (moving, started) = (start_command("move rig shoulder 800"), Clock.monotonic())
    wait(100ms)
    is_frozen = each(true, false)
    if is_frozen { arm.signal(:stop) } else if each(true, false) { moving.signal(:kill) }
    for _ in 0..20 {
      asked = Clock.monotonic()
      expect run_command("status rig").exit_code == 0 and run_command("plan rig").exit_code == 0
      expect Clock.monotonic() - asked < 50ms
    }

    if is_frozen { arm.signal(:cont) }
    wait(started + 2200ms - Clock.monotonic())
    expect true_position(shoulder) == 800
  })
}

fn simulator_files() -> List<Text> {
  main_host()
    .run_function(() => io.list_names("rig/simulator") catch e { panic("{e}") })
    .filter(name => name != "socket")
    .map(name => "rig/simulator/{name}")
}

test "putting back every file doesn't fool status, even if the newer ones are removed" {
  is_pruned = each(true, false)
  with_simulator(() => {
    older = (simulator_files() + [journal_path]).map(path => (path, copy_of(path)))
    make_moves(["shoulder 200"])
    if is_pruned {
      for path in simulator_files() { remove_file(path) }
    }

    for (path, contents) in older { write_file(path, contents) }
    no_notice = refusal(1, "can't check the journal against the simulator: restart that")
    expect run_command("status rig") == if is_pruned { no_notice } else { mismatch() }
  })
}

test "status refuses the latest files under a simulator that was started from an earlier step" {
  with_rig(() => {
    arm = start_simulator()
    moving = start_command("move rig shoulder 100")
    wait(100ms)
    midway = copy_of(truth_path)
    expect moving.wait_for_exit(1s) == 0
    arm.signal(:kill)
    latest = copy_of(truth_path)
    write_file(truth_path, midway)
    _ = start_simulator()
    write_file(truth_path, latest)
    expect run_command("status rig") == mismatch()
  })
}

test "status is accepted while a simulator starts, and one notice is all that it leaves" {
  sim.set_max_delay(100ms)  // One that takes three seconds to post its notice is given up on.
  with_rig(() => {
    start_simulator().signal(:kill)
    arm = start_command("simulate rig")
    expect simulate(only: [], () => run_command("status rig")).exit_code == 0
    expect becomes_true(1m, () => arm.stdout() == "the simulator is ready\n")
    make_moves(["elbow 5", "elbow 5"])
    expect simulator_files().size == 2
  })
}
