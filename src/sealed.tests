// Damages each saved file, and tries every command that reads it.
import server/scenarios {
  read_file_bytes, remove_file, run_command, start_command, wait, write_file,
}
import ./helpers/rig_files { copy_of, journal_path, truth_path }
import ./helpers/scenes { kill_after, make_moves, mismatch, refusal, start_simulator, with_rig }
import ./rig { Side }

with scenarios

fn Side.path(self) -> Text { "rig/{@name}/{@file}" }

fn Side.other(self) -> Side {
  if self is :controller { :simulator } else { :controller }
}

fn Side.readers(self) -> List<Text> {
  match self {
    :controller => [
      "status rig",
      "plan rig",
      "move rig elbow 5",
      "recover rig",
      "go rig elbow=5",
      "resume rig",
      "forbid rig rock drill=9..9",
      "allow rig rock",
    ]
    :simulator => [
      "truth rig",
      "simulate rig",
      "status rig",
      "plan rig",
      "go rig elbow=5",
      "resume rig",
      "forbid rig rock drill=9..9",
      "allow rig rock",
    ]
  }
}

// A move has finished and another hasn't. The simulator is left running if its file is to be
// spared, so that nothing but the damage could stop a move.
fn with_used_rig(victim: Side, scene: fn()) {
  with_rig(() => {
    arm = start_simulator()
    make_moves(["shoulder 10"])
    kill_after(70ms, "move rig elbow 100 --save-every 0s")
    wait(1s)
    if victim is :simulator { arm.signal(:kill) }
    scene()
  })
}

// Every command that reads the file refuses it, and neither file changes.
fn check_damage_refused(victim: Side, contents: [u8]) {
  write_file(victim.path(), contents)
  spared = copy_of(victim.other().path())
  for command in victim.readers() {
    expect run_command(command) == refusal(1, "{victim.path()} is damaged")
    expect copy_of(victim.path()) == contents and copy_of(victim.other().path()) == spared
  }
}

type Damage = flip_bit(u8) | lose_end | lose_start | lose_byte | add_byte(u8) | zero_end

test "a damaged file is refused by every command that reads it" (damage: Damage, place: u16) {
  victim = each(Side.all)
  with_used_rig(victim, () => {
    var saved = copy_of(victim.path())
    index = Int(place) % saved.size
    match damage {
      :flip_bit(bit) => saved[index] ^= u8(1) << (bit % 8)
      :lose_end => saved.truncate(index)
      :lose_start => saved.remove_range(0, index + 1)
      :lose_byte => _ = saved.remove(index)
      :add_byte(byte) => saved.insert(index, byte)
      :zero_end => for edit byte in saved[index..] { byte = 0 }
    }

    check_damage_refused(victim, saved)
  })
}

test "a changed number is refused, and so is a lost checksum or anything after it" {
  victim = each(Side.all)
  with_used_rig(victim, () => {
    saved = copy_of(victim.path())
    (body, _) = saved.cut('\n')
    check_damage_refused(victim, saved.replace(`travel":10`, `travel":11`))
    for ending in ["", "\n"] { check_damage_refused(victim, concat([body, ending])) }
    check_damage_refused(victim, saved + saved)
  })
}

test "a good checksum doesn't excuse what no save could have written" {
  victim = each(Side.all)
  with_used_rig(victim, () => {
    saved = copy_of(victim.path())
    (body, _) = saved.cut('\n')
    check_damage_refused(victim, copy_of(victim.other().path()))
    for (part, wrong) in [
      (`"low":0,"high":1800`, `"low":1800,"high":0`),
      (`"spans":[`, `"spans":[{"low":0,"high":0},`),
      (`"zones":`, `"lost":`),
    ] {
      edited = body.replace(part, wrong)
      check_damage_refused(victim, concat([edited, "\n", checksum_line(edited)]))
    }
  })
}

test "a journal with no goal is as an older build saved it, and a goal has to fit the arm" {
  with_used_rig(:controller, () => {
    saved = copy_of(journal_path)
    (body, _) = saved.cut('\n')
    expect not body.contains("goal")
    edited = body.replace(`"counted_on"`, `"goal":[1,2],"counted_on"`)
    check_damage_refused(:controller, concat([edited, "\n", checksum_line(edited)]))
  })
}

test "a journal counts added zones only if it has some, and no more than there are" {
  with_used_rig(:controller, () => {
    saved = copy_of(journal_path)
    (body, _) = saved.cut('\n')
    expect not body.contains("added_zones")
    edited = body.replace(`"counted_on"`, `"added_zones":4,"counted_on"`)
    check_damage_refused(:controller, concat([edited, "\n", checksum_line(edited)]))
  })
}

test "a file that's missing isn't made afresh" {
  victim = each(Side.all)
  with_used_rig(victim, () => {
    remove_file(victim.path())
    for command in victim.readers() {
      expect run_command(command) == refusal(1, "{victim.path()}: no such file or folder")
      expect read_file_bytes(victim.path()) is none
    }
  })
}

test "a rig that was saved before the arm counted its steps still opens, and is checked from then on" {
  with_used_rig(:simulator, () => {
    status = run_command("status rig")
    for (side, field) in [(Side.controller, "counted_on"), (Side.simulator, "last_taken")] {
      saved = copy_of(side.path())
      (body, some(_)) = saved.cut_bytes(",\"{field}\"") else panic("that's the file's last field")
      older = concat([body, "}"])
      write_file(side.path(), concat([older, "\n", checksum_line(older)]))
    }

    expect status.exit_code == 0 and run_command("status rig") == status
    arm = start_simulator()
    moving = start_command("move rig shoulder 100")
    wait(100ms)
    midway = copy_of(truth_path)
    expect moving.wait_for_exit(1s) == 0
    arm.signal(:kill)
    write_file(truth_path, midway)
    expect run_command("status rig") == mismatch()
  })
}
