// Copies rigs by hard links, as `cp -al` does, so that a copy shares even the original's socket.
import file_details
import io
import server/scenarios { HostProcess, becomes_true, main_host, run_command, start_command, wait }
import ./samples { elbow, shoulder }
import ./scenes { refusal, saved_journal, saved_truth, with_simulator }

with scenarios

// Like `cp -alf FROM/. TO`.
fn link_rig(from: Str, to: Str) {
  main_host().run_function(() => {
    {
      here = io.Folder.open_to_edit(".")
      for side in ["controller", "simulator"] {
        here.make_folders("{to}/{side}")
        for name in here.list_names("{from}/{side}") {
          here.remove("{to}/{side}/{name}")
          file_details.make_hard_link_in(here, "{from}/{side}/{name}", "{to}/{side}/{name}")
        }
      }
    } catch e {
      panic("{e}")
    }
  })
}

fn simulate_rig(folder: Str) -> HostProcess {
  process = start_command("simulate {folder}")
  expect becomes_true(5s, () => process.stdout() == "the simulator is ready\n")
  process
}

fn check_at(folder: Str, joint: Size, position: Int) {
  expect run_command("status {folder}").exit_code == 0
  range = saved_journal(folder).ranges()[joint]
  expect range.is_exact() and range.low == position
  expect saved_truth(folder).motors[joint].position == position
}

test "a snapshot moves only with a simulator of its own, which can run beside the original's" {
  with_simulator(() => {
    link_rig("rig", "copy")
    expect run_command("move copy shoulder 200")
      == refusal(1, "can't reach the simulator: none is running for this rig")
    expect run_command("move rig shoulder 30").exit_code == 0
    expect run_command("forbid copy rock shoulder=300..310").exit_code == 0
    check_at("copy", shoulder, 0)

    _ = simulate_rig("copy")
    expect run_command("move copy shoulder 200").exit_code == 0
    expect run_command("move rig shoulder 300").exit_code == 0
    check_at("copy", shoulder, 200)
    check_at("rig", shoulder, 330)
  })
}

test "a snapshot doesn't wait for the original's move" {
  with_simulator(() => {
    link_rig("rig", "copy")
    moving = start_command("move rig shoulder 800")
    wait(100ms)
    expect run_command("go copy elbow=5").exit_code == 1
    check_at("copy", elbow, 0)
    expect moving.exit_code() is none and moving.wait_for_exit(5s) == 0
  })
}
