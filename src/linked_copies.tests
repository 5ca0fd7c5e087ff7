// Copies rigs by hard links, as `cp -al` does, so that a copy shares even the original's socket.
import file_details
import io
import random
import server/scenarios { HostProcess, main_host, run_command, start_command, wait }
import ./helpers/samples { elbow, shoulder }
import ./helpers/scenes {
  refusal, saved_journal, saved_truth, start_simulator, with_machine, with_simulator,
}

with scenarios

fn edit_files(change: fn(io.Folder) fails io.Error) {
  main_host().run_function(() => change(io.Folder.open_to_edit(".")) catch e { panic("{e}") })
}

fn link_rig(from: Str, to: Str) {
  edit_files(here => {
    for side in ["controller", "simulator"] {
      here.make_folders("{to}/{side}")
      for name in here.list_names("{from}/{side}") {
        file_details.make_hard_link_in(here, "{from}/{side}/{name}", "{to}/{side}/{name}")
      }
    }
  })
}

// Replaces one rig's socket with another's, as linking a snapshot back over it would.
fn link_socket(from: Str, to: Str) {
  edit_files(here => {
    here.remove("{to}/simulator/socket")
    file_details.make_hard_link_in(here, "{from}/simulator/socket", "{to}/simulator/socket")
  })
}

fn check_at(folder: Str, joint: Size, position: Int) {
  expect run_command("status {folder}").exit_code == 0
  range = saved_journal(folder).ranges()[joint]
  expect range.is_exact() and range.low == position
  expect saved_truth(folder).motors[joint].position == position
}

test "a snapshot moves only with a simulator of its own, which can run beside the original's" {
  with_simulator(() => {
    link_rig("rig", "copy")
    expect run_command("move copy shoulder 200")
      == refusal(1, "can't reach the simulator: none is running for this rig")
    expect run_command("move rig shoulder 30").exit_code == 0
    expect run_command("forbid copy rock shoulder=300..310").exit_code == 0
    check_at("copy", shoulder, 0)

    _ = start_simulator(folder: "copy")
    expect run_command("move copy shoulder 200").exit_code == 0
    expect run_command("move rig shoulder 300").exit_code == 0
    check_at("copy", shoulder, 200)
    check_at("rig", shoulder, 330)
  })
}

test "a snapshot doesn't wait for the original's move" {
  with_simulator(() => {
    link_rig("rig", "copy")
    moving = start_command("move rig shoulder 800")
    wait(100ms)
    expect run_command("go copy elbow=5").exit_code == 1
    check_at("copy", elbow, 0)
    expect moving.exit_code() is none and moving.wait_for_exit(5s) == 0
  })
}

// Where a rig's elbow has to be, and whether a simulator is running that the rig can reach.
data Model { elbow: Int = 0, simulator: HostProcess? = none, is_reachable: Bool = false }

// Returns how many moves were made.
fn check_family(seed: u64) -> Int {
  var rng = random.new(seed), made = 0
  var models: List<Model> = [Model {}]
  names = List.filled_by(4, index => "rig{seed}-{index}")
  expect run_command("init {names[0]} rover.json").exit_code == 0
  for _ in 0..16 {
    (chosen, other) = (rng.below(models.size), rng.below(models.size))
    match rng.below(6) {
      0 if models.size < names.size => {
        link_rig(names[chosen], names[models.size])
        models.push(Model { elbow: models[chosen].elbow })
      }
      1 | 2 => {
        if models[chosen].simulator is some(process) { process.signal(:kill) }
        models[chosen].simulator = start_simulator(folder: names[chosen])
        models[chosen].is_reachable = true
      }
      3 if other != chosen and models[other].is_reachable and rng.below(2) == 0 => {
        link_socket(names[other], names[chosen])
        models[chosen].is_reachable = false
      }
      else => {
        model = models[chosen]
        command = ["move {names[chosen]} elbow 9", "go {names[chosen]} elbow={model.elbow + 9}"]
        expect run_command(command[rng.below(2)]).exit_code
          == if model.is_reachable { 0 } else { 1 }
        if model.is_reachable { (models[chosen].elbow, made) = (model.elbow + 9, made + 1) }
      }
    }

    for index, model in models { check_at(names[index], elbow, model.elbow) }
  }

  for model in models {
    if model.simulator is some(process) { process.signal(:kill) }
  }

  made
}

test "however rigs are linked, a command moves just the arm of the one that it names" (seed: u64) {
  with_machine(() => _ = check_family(seed))
}

test "in 40 fixed families of linked rigs, many moves are made, each by the rig that's named" {
  with_machine(() => {
    expect List.filled_by(40, seed => check_family(u64(seed))).sum() >= 100
  })
}
