// Puts old copies of a rig's files back, which no checksum would notice.
import server/scenarios { main_host, run_command, start_command, wait, write_file }
import ./helpers/rig_files { Backup, copy_of, journal_path, truth_path }
import ./helpers/samples { rover_json, shoulder }
import ./helpers/scenes {
  check_refusal_keeps_journal, check_rules, check_zones_change, kill_after, make_moves, mismatch,
  refusal, saved_journal, saved_truth, start_simulator, true_position, with_rig, with_simulator,
}

with scenarios

fn check_nothing_moves() {
  before = (saved_journal(), saved_truth())
  for command in [
    "move rig shoulder 600",
    "recover rig",
    "forbid rig rock drill=9..9",
    "allow rig rock",
  ] {
    expect run_command(command) == mismatch()
  }

  expect (saved_journal(), saved_truth()) == before
}

test "an older journal can't swing the forearm into the mast, and the latest one still works" {
  with_simulator(() => {
    older = copy_of(journal_path)
    make_moves(["elbow 400"])
    latest = copy_of(journal_path)
    write_file(journal_path, older)
    check_nothing_moves()

    write_file(journal_path, latest)
    make_moves(["elbow -400", "shoulder 600"])
    expect check_rules()
  })
}

test "an older journal is refused even if the arm is back where it was, or the moves were alike" {
  later: List<Str> = each(["elbow 20"], ["elbow -20", "elbow 20"])
  with_simulator(() => {
    make_moves(["elbow 20"])
    older = copy_of(journal_path)
    make_moves(later)
    write_file(journal_path, older)
    check_nothing_moves()
  })
}

test "a copy from the middle of the last move is still true, and is believed" {
  save_every = each("0s", "1h")
  with_simulator(() => {
    moving = start_command("move rig elbow 100 --save-every {save_every}")
    wait(100ms)
    midway = copy_of(journal_path)
    expect moving.wait_for_exit(1s) == 0
    write_file(journal_path, midway)
    expect not check_rules()
    expect run_command("recover rig").exit_code == 0 and check_rules()
  })
}

test "a move that never reached the arm isn't mistaken for the one that took its place" {
  with_rig(() => {
    // This simulator dies before it has saved anything of the move.
    arm = start_simulator()
    moving = start_command("move rig elbow 5")
    while saved_journal().in_doubt is none { wait(1ms) }
    main_host().set_disk_fault(:stalled("rig/simulator"))
    wait(100ms)
    moving.signal(:kill)
    arm.signal(:kill)
    main_host().set_disk_fault(:ok)
    expect saved_journal().in_doubt is not none and saved_truth().tally.count == 0
    unsent = copy_of(journal_path)

    _ = start_simulator()
    make_moves(["elbow 400"])
    write_file(journal_path, unsent)
    check_nothing_moves()
  })
}

test "a simulator that's put back to before a reported move is refused" {
  with_rig(() => {
    older = copy_of(truth_path)
    arm = start_simulator()
    if each(true, false) {
      make_moves(["elbow 400"])
    } else {
      kill_after(100ms, "move rig elbow 400 --save-every 0s")
    }

    arm.signal(:kill)
    write_file(truth_path, older)
    _ = start_simulator()
    check_nothing_moves()
  })
}

test "both files are refused if they're put back under a simulator that has moved on" {
  with_simulator(() => {
    older = Backup.of("rig")
    make_moves(["elbow 400"])
    older.restore()
    check_nothing_moves()
  })
}

test "an arm from the middle of a finished move can't put the drill into the deck" {
  with_rig(() => {
    arm = start_simulator()
    moving = start_command("move rig shoulder 800")
    wait(1s)
    midway = copy_of(truth_path)
    expect moving.wait_for_exit(5s) == 0
    arm.signal(:kill)
    latest = copy_of(truth_path)

    write_file(truth_path, midway)
    stale_arm = start_simulator()
    for command in ["status rig", "plan rig", "move rig drill 200"] {
      expect run_command(command) == mismatch()
    }

    check_nothing_moves()
    stale_arm.signal(:kill)

    write_file(truth_path, latest)
    _ = start_simulator()
    make_moves(["drill 200"])
    expect check_rules()
  })
}

test "an arm has to be at or beyond the saved progress, and narrows no range by being beyond it" {
  with_rig(() => {
    arm = start_simulator()
    moving = start_command("move rig shoulder 800")
    var copies = List<(Int, List<u8>)>()
    for _ in 0..70 {
      wait(10ms)
      copies.push((true_position(shoulder), copy_of(truth_path)))
    }

    moving.signal(:kill)
    arm.signal(:kill)
    (saved, status) = (saved_journal().ranges()[shoulder].low, run_command("status rig"))
    positions = copies.map(((position, _)) => position)
    expect positions.has(saved - 8) and positions.has(saved) and positions.has(saved + 8)
    for (position, truth) in copies {
      write_file(truth_path, truth)
      expect run_command("status rig") == if position >= saved { status } else { mismatch() }
    }
  })
}

test "an arm from the middle of a move is still refused once the next move is in doubt" {
  with_rig(() => {
    arm = start_simulator()
    moving = start_command("move rig shoulder 100")
    wait(100ms)
    midway = copy_of(truth_path)
    expect moving.wait_for_exit(1s) == 0
    kill_after(100ms, "move rig elbow 400 --save-every 1h")
    expect saved_journal().in_doubt is not none
    arm.signal(:kill)

    write_file(truth_path, midway)
    _ = start_simulator()
    check_nothing_moves()
  })
}

test "status is accepted at every moment of a move" {
  with_simulator(() => {
    moving = start_command("move rig shoulder 400 --save-every 0s")
    while moving.exit_code() is none { expect run_command("status rig").exit_code == 0 }
    expect moving.exit_code() == 0
  })
}

test "a new rig's journal isn't taken for that of another, whose mast is somewhere else" {
  with_simulator(() => {
    write_file("other.json", rover_json.replace("[300, 500]", "[700, 800]"))
    expect run_command("init other other.json").exit_code == 0
    write_file(journal_path, copy_of("other/controller/journal"))
    check_nothing_moves()
  })
}

test "a journal from another rehearsal is refused, though it ended with the same move" {
  with_rig(() => {
    first = Backup.of("rig")
    arm = start_simulator()
    make_moves(["elbow 100", "drill 5"])
    other = copy_of(journal_path)
    arm.signal(:kill)

    // The whole rig is put back, and rehearsed again with the elbow higher.
    first.restore()
    _ = start_simulator()
    make_moves(["elbow 400", "drill 5"])
    write_file(journal_path, other)
    check_nothing_moves()
  })
}

test "status and plan don't say that the elbow is home when it has moved since the journal's copy" {
  with_rig(() => {
    older = copy_of(journal_path)
    arm = start_simulator()
    make_moves(["elbow 400"])
    if each(true, false) { arm.signal(:kill) }
    write_file(journal_path, older)
    expect run_command(each("status rig", "plan rig")) == mismatch()
  })
}

test "a move that's made while status is between its two files isn't taken for a mismatch" {
  with_rig(() => {
    older = copy_of(journal_path)
    arm = start_simulator()
    make_moves(["elbow 400"])
    arm.signal(:kill)
    (latest, expected) = (copy_of(journal_path), run_command("status rig").stdout)

    // It reads the journal from before the move, and then the tally from after it.
    write_file(journal_path, older)
    main_host().set_disk_fault(:stalled("rig/simulator"))
    watcher = start_command("status rig")
    wait(100ms)
    write_file(journal_path, latest)
    main_host().set_disk_fault(:ok)
    expect watcher.wait_for_exit(1s) == 0 and watcher.stdout() == expected
  })
}

const lacks_rock = `the journal doesn't match the rig: it lacks the added zone "rock"`

test "a journal from before a forbid is refused, until the latest is back or the zone has gone" {
  has_simulator = each(true, false)
  with_rig(() => {
    if has_simulator { _ = start_simulator() }
    older = copy_of(journal_path)
    check_zones_change("forbid rig rock shoulder=100..150")
    latest = copy_of(journal_path)
    write_file(journal_path, older)
    for command in ["status rig", "plan rig", "resume rig"] {
      check_refusal_keeps_journal(command, 1, lacks_rock)
    }

    if not has_simulator { _ = start_simulator() }
    for command in [
      "move rig shoulder 200",
      "recover rig",
      "go rig shoulder=200",
      "forbid rig crane drill=9..9",
      "allow rig rock",
    ] {
      check_refusal_keeps_journal(command, 1, lacks_rock)
    }

    write_file(journal_path, latest)
    check_refusal_keeps_journal(
      "move rig shoulder 200",
      3,
      "refused: that move risks rock (shoulder at 100)",
    )
    check_zones_change("allow rig rock")
    write_file(journal_path, older)
    make_moves(["shoulder 200"])
    expect check_rules()
  })
}

test "a journal from before a forbid is refused, even with the arm's file from then" {
  with_rig(() => {
    older = Backup.of("rig")
    arm = start_simulator()
    make_moves(["elbow 5"])
    expect run_command("forbid rig rock drill=1..1").exit_code == 0
    arm.signal(:kill)
    older.restore()
    _ = start_simulator()
    for command in ["status rig", "move rig drill 1", "allow rig rock"] {
      expect run_command(command) == refusal(1, lacks_rock)
    }
  })
}
