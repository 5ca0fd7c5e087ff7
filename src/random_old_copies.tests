// Holds random rehearsals, and puts back a journal, an arm or both from any point in them.
import random
import server/scenarios { HostProcess, run_command, start_command, wait, write_file }
import ./helpers/rig_files { Backup, copy_of, journal_path }
import ./helpers/samples { rover_json }
import ./helpers/scenes {
  check_rules, forbidden_drill_positions, kill_after, make_moves, mismatch, saved_journal,
  saved_truth, start_simulator, with_rig,
}

with scenarios

fn new_rig(folder: Str, mast: Str) -> Backup {
  write_file("arm.json", rover_json.replace("[300, 500]", mast))
  expect run_command("init {folder} arm.json").exit_code == 0
  Backup.of(folder)
}

// Returns the rig as it was at the start and after each move. There are few kinds of move, so that
// two rehearsals are often alike.
fn rehearse(start: Backup, edit rng: random.Rng) -> List<Backup> {
  start.restore()
  simulator = start_simulator()
  var backups: List<Backup> = [start]
  for _ in 0..rng.below(4) {
    move = if rng.below(2) == 0 { "elbow 40" } else { "elbow -40" }
    if rng.below(3) == 0 {
      kill_after(1ms * rng.below(80), "move rig {move} --save-every 0s")
      wait(1s)
    } else {
      make_moves([move])
    }

    backups.push(Backup.of("rig"))
  }

  simulator.signal(:kill)
  backups
}

// Every command refuses these files and leaves them alone, or else they agree. Returns whether they
// were believed.
fn check_refused_or_true(mixed: Backup) -> Bool {
  mixed.restore()
  looks = ["status rig", "plan rig", "forbid rig rock drill=9..9", "allow rig rock"].map(
    command => run_command(command)
  )
  simulator = start_simulator()
  moved = run_command("move rig drill 1")
  if moved.exit_code != 0 {
    for command in ["go rig drill=1", "go rig drill=-1", "resume rig", "plan rig drill=1"] {
      expect run_command(command) == moved
    }
  }

  simulator.signal(:kill)

  if moved.exit_code == 0 {
    expect looks.all(look => look.exit_code == 0)
    expect saved_journal().arm == saved_truth().arm
    _ = check_rules()
  } else {
    expect moved == mismatch() and looks.all(look => look == mismatch())
    expect Backup.of("rig") == mixed
  }

  moved.exit_code == 0
}

// Returns whether the journal was believed.
fn check_mixup(seed: u64) -> Bool {
  var rng = random.new(seed)
  first = rehearse(new_rig("first{seed}", "[300, 500]"), edit rng)
  second = rehearse(
    match rng.below(4) {
      0 => new_rig("second{seed}", "[300, 500]")
      1 => new_rig("second{seed}", "[700, 800]")
      else => first[rng.below(first.size)]
    },
    edit rng,
  )

  (latest, backups) = (second[second.size - 1], first + second)
  mixed = Backup { ..latest, journal: backups[rng.below(backups.size)].journal }
  is_believed = check_refused_or_true(mixed)
  expect is_believed or mixed != latest
  is_believed
}

test "a journal from anywhere is refused or true, and the rig's latest is believed" (seed: u64) {
  with_rig(() => _ = check_mixup(seed))
}

test "of 300 fixed journals from anywhere, many are refused, and many are believed and true" {
  set_time_limit(120s)
  with_rig(() => {
    believed =
      List.filled_by(300, seed => check_mixup(u64(seed))).count(was_believed => was_believed)
    expect 60 <= believed <= 240
  })
}

// Returns the rig as it was at every moment of a few moves and recoveries, half of them killed.
// The simulator is left running.
fn film(start: Backup, edit rng: random.Rng) -> (List<Backup>, HostProcess) {
  start.restore()
  simulator = start_simulator(if rng.below(2) == 0 { "--on-loss stop" } else { "--on-loss finish" })
  var frames: List<Backup> = [start]
  for _ in 0..1 + rng.below(3) {
    command = match rng.below(4) {
      0 => "recover rig --stride 60"
      1 => "move rig shoulder 40"
      else => "move rig elbow {rng.below(121) - 60}"
    }

    process = start_command("{command} --save-every {["0s", "50ms", "1h"][rng.below(3)]}")
    last_frame = if rng.below(2) == 0 { rng.below(20) } else { 40 }
    for frame in 0..=40 {
      if frame == last_frame { process.signal(:kill) }
      wait(10ms)
      frames.push(Backup.of("rig"))
    }
  }

  frames.dedup()
  (frames, simulator)
}

// Returns whether the arm was believed. The journal is usually the latest.
fn check_arm_copy(seed: u64) -> Bool {
  var rng = random.new(seed)
  (frames, simulator) = film(new_rig("filmed{seed}", "[300, 500]"), edit rng)
  simulator.signal(:kill)
  journal = frames[if rng.below(4) == 0 { rng.below(frames.size) } else { frames.size - 1 }].journal
  mixed = Backup { journal, truth: frames[rng.below(frames.size)].truth }
  is_believed = check_refused_or_true(mixed)
  expect is_believed or not frames.has(mixed)
  is_believed
}

test "an arm from any moment is refused or in range, and believed beside its own journal" (
  seed: u64,
) {
  with_rig(() => _ = check_arm_copy(seed))
}

test "of 300 fixed copies of the arm, many are refused, and many are believed and in range" {
  set_time_limit(120s)
  with_rig(() => {
    believed =
      List.filled_by(300, seed => check_arm_copy(u64(seed))).count(was_believed => was_believed)
    expect 60 <= believed <= 240
  })
}

// What keeps a simulator from answering anyone else.
type Business = idle | moving | finishing_alone | held_by_controller

// Puts both files back under the simulator. Returns whether they were believed.
fn check_running_restore(seed: u64) -> Bool {
  var rng = random.new(seed)
  (frames, simulator) = film(new_rig("restored{seed}", "[300, 500]"), edit rng)
  business = Business.all[rng.below(4)]
  var controller: HostProcess? = none
  if business is not :idle {
    mover = start_command("move rig shoulder 150 --save-every 1h")
    wait(100ms)
    if business is :finishing_alone { mover.signal(:kill) }
    if business is :held_by_controller { mover.signal(:stop) }
    controller = mover
  }

  (truth, restored) = (saved_truth(), frames[rng.below(frames.size)])
  looks = ["status rig", "plan rig"].map(command => {
    restored.restore()
    run_command(command)
  })

  is_believed = looks[0].exit_code == 0
  if is_believed {
    expect looks[1].exit_code is 0 | 3
    for joint, range in saved_journal().ranges() { expect range.has(truth.motors[joint].position) }
  } else {
    expect looks.all(look => look == mismatch())
  }

  if business is :idle {
    expect (run_command("move rig drill 1").exit_code == 0) == is_believed
  }

  if controller is some(process) { process.signal(:kill) }
  simulator.signal(:kill)
  restored.restore()
  expect run_command("status rig").exit_code == 0
  is_believed
}

test "a rig that's restored while it runs is refused, or has the running arm in range" (seed: u64) {
  with_rig(() => _ = check_running_restore(seed))
}

test "of 100 fixed restores of a running rig, most are refused, and the rest have it in range" {
  set_time_limit(120s)
  with_rig(() => {
    believed = List.filled_by(100, seed => check_running_restore(u64(seed))).count(each => each)
    expect 5 <= believed <= 50
  })
}

// Returns how many journals were put back and believed, and how many were refused.
fn check_zone_history(seed: u64) -> (Int, Int) {
  var rng = random.new(seed), obstacles = Map<Text, Int>(), believed = 0, refused = 0
  var copies: List<List<u8>> = [copy_of(journal_path)]
  for _ in 0..20 {
    (name, position) = (["a", "b"][rng.below(2)], 1 + rng.below(3))
    match rng.below(3) {
      0 => if run_command("forbid rig {name} drill={position}..{position}").exit_code == 0 {
        obstacles[name] = position
      }
      1 => if run_command("allow rig {name}").exit_code == 0 { _ = obstacles.swap_remove(name) }
      else => {
        latest = copy_of(journal_path)
        write_file(journal_path, copies[rng.below(copies.size)])
        if run_command("status rig").exit_code == 1 {
          write_file(journal_path, latest)
          refused += 1
        } else {
          believed += 1
        }
      }
    }

    forbidden = forbidden_drill_positions()
    expect obstacles.values().all(each => forbidden.has(each))
    copies.push(copy_of(journal_path))
  }

  for name in ["a", "b"] { _ = run_command("allow rig {name}") }
  (believed, refused)
}

test "whichever journal is put back, it's refused or keeps clear of every obstacle" (seed: u64) {
  with_rig(() => _ = check_zone_history(seed))
}

test "in fixed histories of zones, some old journals are refused, and the rest keep each zone" {
  with_rig(() => {
    counts = List.filled_by(20, seed => check_zone_history(u64(seed)))
    expect counts.sum(count => count.0) >= 20 and counts.sum(count => count.1) >= 20
  })
}
