// Adds and takes away zones, cuts that short, and puts back journals from any point on the way.
import random
import tasks
import server/scenarios { main_host, remove_file, run_command, write_file }
import ./helpers/rig_files { Backup, copy_of, journal_path, register_path }
import ./helpers/scenes { make_moves, mismatch, refusal, start_simulator, with_rig }

with scenarios

// The drill's positions that are forbidden, out of those that these tests use.
fn forbidden_positions() -> List<Int> {
  [1, 2, 3].filter(position => {
    planned = run_command("plan rig drill={position}")
    expect planned.exit_code is 0 | 3
    planned.stderr.contains("(drill at {position})")
  })
}

// Returns how many journals were put back and believed, and how many were refused.
fn check_history(seed: u64) -> (Int, Int) {
  var rng = random.new(seed), obstacles = Map<Text, Int>(), believed = 0, refused = 0
  var copies: List<List<u8>> = [copy_of(journal_path)]
  for _ in 0..20 {
    (name, position) = (["a", "b"][rng.below(2)], 1 + rng.below(3))
    match rng.below(3) {
      0 => if run_command("forbid rig {name} drill={position}..{position}").exit_code == 0 {
        obstacles[name] = position
      }
      1 => if run_command("allow rig {name}").exit_code == 0 { _ = obstacles.swap_remove(name) }
      else => {
        latest = copy_of(journal_path)
        write_file(journal_path, copies[rng.below(copies.size)])
        if run_command("status rig").exit_code == 1 {
          write_file(journal_path, latest)
          refused += 1
        } else {
          believed += 1
        }
      }
    }

    forbidden = forbidden_positions()
    expect obstacles.values().all(each => forbidden.has(each))
    copies.push(copy_of(journal_path))
  }

  for name in ["a", "b"] { _ = run_command("allow rig {name}") }
  (believed, refused)
}

test "whichever journal is put back, it's refused or keeps clear of every obstacle" (seed: u64) {
  with_rig(() => _ = check_history(seed))
}

test "that holds in fixed histories, in which some journals are believed and some aren't" {
  with_rig(() => {
    counts = List.filled_by(20, seed => check_history(u64(seed)))
    expect counts.sum(count => count.0) >= 20 and counts.sum(count => count.1) >= 20
  })
}

// The rig opens, and a journal without the rock is refused exactly if the rig has the rock.
fn check_whole(without_rock: [u8]) -> Bool {
  // Even if there's no crane this syncs the rig, or a late power cut could change it between the
  // two looks.
  expect run_command("allow rig crane").exit_code is 0 | 2
  (has_rock, latest) = (forbidden_positions().has(1), copy_of(journal_path))
  write_file(journal_path, without_rock)
  expect run_command("status rig").exit_code == if has_rock { 1 } else { 0 }
  write_file(journal_path, latest)
  has_rock
}

test "whatever cuts a change short, the rock is either held to or gone, and it stays so" {
  is_added = each(true, false)
  with_rig(() => {
    without_rock = copy_of(journal_path)
    var command = "forbid rig rock drill=1..1"
    if not is_added {
      expect run_command(command).exit_code == 0
      command = "allow rig rock"
    }

    done = simulate(() => run_command(command))
    has_rock = check_whole(without_rock)
    expect done.exit_code != 0 or has_rock == is_added

    _ = simulate(() => run_command("forbid rig crane drill=2..2"))
    expect check_whole(without_rock) == has_rock
    main_host().power_loss()
    expect check_whole(without_rock) == has_rock
  })
}

test "a damaged register is refused" {
  with_rig(() => {
    expect run_command("forbid rig rock drill=1..1").exit_code == 0
    saved = copy_of(register_path)
    write_file(register_path, saved.replace("rock", "sock"))
    _ = start_simulator()
    for command in ["status rig", "plan rig", "move rig drill 1", "allow rig rock"] {
      expect run_command(command) == refusal(1, "rig/simulator/zones is damaged")
    }
  })
}

test "of a damaged register and an old journal, only a command that moves names the journal" {
  with_rig(() => {
    _ = start_simulator()
    older = copy_of(journal_path)
    make_moves(["elbow 5"])
    write_file(register_path, "\{\"zones\":[]}\n00000000\n")
    damaged = refusal(1, "rig/simulator/zones is damaged")
    expect run_command("status rig") == damaged

    write_file(journal_path, older)
    for command in ["status rig", "plan rig", "forbid rig rock drill=1..1", "allow rig rock"] {
      expect run_command(command) == damaged
    }

    expect run_command("move rig drill 1") == mismatch()
  })
}

test "a journal from before a forbid is refused, even with the arm's file from then" {
  with_rig(() => {
    older = Backup.of("rig")
    arm = start_simulator()
    make_moves(["elbow 5"])
    expect run_command("forbid rig rock drill=1..1").exit_code == 0
    arm.signal(:kill)
    older.restore()
    _ = start_simulator()
    for command in ["status rig", "move rig drill 1", "allow rig rock"] {
      expect run_command(command)
        == refusal(1, `the journal doesn't match the rig: it lacks the added zone "rock"`)
    }
  })
}

test "a rig with no register keeps its added zones, and is held to them from the next change" {
  with_rig(() => {
    without_rock = copy_of(journal_path)
    expect run_command("forbid rig rock drill=1..1").exit_code == 0
    remove_file(register_path)
    expect forbidden_positions() == [1]
    expect run_command("forbid rig crane drill=2..2").exit_code == 0
    expect check_whole(without_rock)
  })
}

test "status is accepted at every moment of a change" {
  with_rig(() => {
    for command in ["forbid rig rock drill=1..1", "allow rig rock"] {
      results =
        simulate(only: [], () => tasks.map([command, "status rig"], each => run_command(each)))
      expect results.all(result => result.exit_code == 0)
    }
  })
}
