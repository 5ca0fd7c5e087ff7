// Cuts changes of zones short, and damages or removes the register.
import tasks
import server/scenarios { main_host, remove_file, run_command, write_file }
import ./helpers/rig_files { copy_of, journal_path, register_path }
import ./helpers/scenes {
  forbidden_drill_positions, make_moves, mismatch, refusal, start_simulator, with_rig,
}

with scenarios

// The rig opens, and a journal without the rock is refused exactly if the rig has the rock.
fn check_whole(without_rock: [u8]) -> Bool {
  // Even if there's no crane this syncs the rig, or a late power cut could change it between the
  // two looks.
  expect run_command("allow rig crane").exit_code is 0 | 2
  (has_rock, latest) = (forbidden_drill_positions().has(1), copy_of(journal_path))
  write_file(journal_path, without_rock)
  expect run_command("status rig").exit_code == if has_rock { 1 } else { 0 }
  write_file(journal_path, latest)
  has_rock
}

test "whatever cuts a change short, the rock is either held to or gone, and it stays so" {
  is_added = each(true, false)
  with_rig(() => {
    without_rock = copy_of(journal_path)
    var command = "forbid rig rock drill=1..1"
    if not is_added {
      expect run_command(command).exit_code == 0
      command = "allow rig rock"
    }

    done = simulate(() => run_command(command))
    has_rock = check_whole(without_rock)
    expect done.exit_code != 0 or has_rock == is_added

    _ = simulate(() => run_command("forbid rig crane drill=2..2"))
    expect check_whole(without_rock) == has_rock
    main_host().power_loss()
    expect check_whole(without_rock) == has_rock
  })
}

test "a damaged register is refused" {
  with_rig(() => {
    expect run_command("forbid rig rock drill=1..1").exit_code == 0
    saved = copy_of(register_path)
    write_file(register_path, saved.replace("rock", "sock"))
    _ = start_simulator()
    for command in ["status rig", "plan rig", "move rig drill 1", "allow rig rock"] {
      expect run_command(command) == refusal(1, "rig/simulator/zones is damaged")
    }
  })
}

test "of a damaged register and an old journal, only a command that moves names the journal" {
  with_rig(() => {
    _ = start_simulator()
    older = copy_of(journal_path)
    make_moves(["elbow 5"])
    write_file(register_path, "\{\"zones\":[]}\n00000000\n")
    damaged = refusal(1, "rig/simulator/zones is damaged")
    expect run_command("status rig") == damaged

    write_file(journal_path, older)
    for command in ["status rig", "plan rig", "forbid rig rock drill=1..1", "allow rig rock"] {
      expect run_command(command) == damaged
    }

    expect run_command("move rig drill 1") == mismatch()
  })
}

test "a rig with no register keeps its added zones, and is held to them from the next change" {
  with_rig(() => {
    without_rock = copy_of(journal_path)
    expect run_command("forbid rig rock drill=1..1").exit_code == 0
    remove_file(register_path)
    expect forbidden_drill_positions() == [1]
    expect run_command("forbid rig crane drill=2..2").exit_code == 0
    expect check_whole(without_rock)
  })
}

test "status is accepted at every moment of a change" {
  with_rig(() => {
    for command in ["forbid rig rock drill=1..1", "allow rig rock"] {
      results =
        simulate(only: [], () => tasks.map([command, "status rig"], each => run_command(each)))
      expect results.all(result => result.exit_code == 0)
    }
  })
}
