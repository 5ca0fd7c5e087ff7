// These tests run the real main on a simulated machine.
import server/scenarios {
  CommandResult, check_all_or_nothing, read_file_bytes, run_command, write_file,
}
import ./samples { rover_json }

with scenarios

fn with_machine(scene: fn()) {
  scenarios.run(main, autostart: false, files: [("rover.json", rover_json)], scene)
}

fn with_rig(scene: fn()) {
  with_machine(() => {
    expect run_command("init rig rover.json") == CommandResult {}
    scene()
  })
}

fn refusal(exit_code: Int, message: Str) -> CommandResult {
  CommandResult { exit_code, stderr: "arm: {message}\n" }
}

const at_switches = """
  joint     position  travel
  shoulder         0       0
  elbow            0       0
  drill            0       0

  """

test "a new rig has each joint on its switch" {
  with_rig(() => {
    expect run_command("status rig") == CommandResult { stdout: at_switches }
    expect run_command("truth rig") == CommandResult { stdout: "{at_switches}collisions: 0\n" }
  })
}

test "init replaces no rig, and makes none from a bad description" {
  with_rig(() => {
    expect run_command("init rig rover.json") == refusal(1, "rig: it already exists")
    write_file("empty.json", `{"joints": [], "forbidden": []}`)
    expect run_command("init other empty.json")
      == refusal(2, "invalid description: there are no joints")
    expect run_command("status other") == refusal(1, "other/controller: no such file or folder")
  })
}

test "a rig is made whole or not at all" {
  with_machine(() => check_all_or_nothing("init rig rover.json", reads: [
    "status rig", "truth rig",
  ]))
}

test "a journal with a flipped bit or a lost end is refused" (place: u16, bit: u8?) {
  with_rig(() => {
    var saved = read_file_bytes("rig/controller/journal") else panic("init saves a journal")
    index = Int(place) % saved.size
    if bit is some(number) { saved[index] ^= u8(1) << (number % 8) } else { saved.truncate(index) }
    write_file("rig/controller/journal", saved)
    expect run_command("status rig") == refusal(1, "rig/controller/journal is damaged")
  })
}
