// These tests run the real main on a simulated machine.
import net
import sim
import tasks
import server/scenarios {
  CommandResult, check_all_or_nothing, main_host, run_command, start_command, wait, write_file,
}
import ./helpers/rig_files { copy_of, journal_path }
import ./helpers/samples { drill, elbow, floor_json, gate_json, move_by, rover_json, shoulder }
import ./helpers/scenes {
  check_rules, kill_after, lose_shoulder, make_moves, recovery_warning, refusal, start_simulator,
  true_position, with_machine, with_rig, with_simulator,
}
import ./home
import ./link { Report }

with scenarios

const at_switches = """
  joint     position  travel
  shoulder         0       0
  elbow            0       0
  drill            0       0

  """

test "a new rig has each joint on its switch" {
  with_rig(() => {
    expect run_command("status rig") == CommandResult { stdout: at_switches }
    expect run_command("truth rig") == CommandResult { stdout: "{at_switches}collisions: 0\n" }
  })
}

test "init replaces no rig, and makes none from a bad description" {
  with_rig(() => {
    expect run_command("init rig rover.json") == refusal(1, "rig: it already exists")
    write_file("empty.json", `{"joints": [], "forbidden": []}`)
    expect run_command("init other empty.json")
      == refusal(2, "invalid description: there are no joints")
    expect run_command("status other") == refusal(1, "other/controller: no such file or folder")
  })
}

test "init makes no rig whose arm would start in a zone" {
  with_machine(() => {
    write_file(
      "arm.json",
      [
        `{"joints": [{"name": "wrist", "limits": [-10, 10], "switch": 0, "speed": 10}],`,
        ` "forbidden": [{"name": "cradle", "when": {"wrist": [0, 2]}}]}`,
      ].join(""),
    )
    expect run_command("init rig arm.json")
      == refusal(2, `invalid description: the arm starts at its switches, which "cradle" forbids`)
    expect run_command("status rig") == refusal(1, "rig/controller: no such file or folder")
  })
}

test "a rig is made whole or not at all" {
  with_machine(() => check_all_or_nothing("init rig rover.json", reads: [
    "status rig", "truth rig",
  ]))
}

test "a journal with a flipped bit or a lost end is refused" (place: u16, bit: u8?) {
  with_rig(() => {
    var saved = copy_of(journal_path)
    index = Int(place) % saved.size
    if bit is some(number) { saved[index] ^= u8(1) << (number % 8) } else { saved.truncate(index) }
    write_file(journal_path, saved)
    expect run_command("status rig") == refusal(1, "rig/controller/journal is damaged")
  })
}

// Plays a controller that has no journal, and hangs up after at most this many reports.
fn send_unchecked(move: Move, max_reports: Int) -> List<Report> {
  var reports = List<Report>()
  main_host().run_function(() => {
    {
      var link =
        Link.new(net.connect_at(rig.socket("rig")), home.of_running_simulator("rig") else return)
      expect link.receive_report() is :ready(_, _)
      link.send_move(move)
      while reports.size < max_reports and reports.last() is none | some(:progress(_)) {
        reports.push(link.receive_report())
      }
    } catch _ {}
  })

  reports
}

test "the simulator moves at the joint's speed, and reports only steps" {
  with_rig(() => {
    _ = start_simulator()
    expect send_unchecked(move_by(shoulder, 20), 9)
      == [:progress(8), :progress(16), :stopped(20, false)]
    expect send_unchecked(move_by(shoulder, -20), 9).last() == :stopped(20, true)
    expect run_command("simulate rig") == refusal(1, "another simulator is using this rig")
  })
}

test "the simulator reports a collision, and hangs up on a move of a joint that it doesn't have" {
  with_rig(() => {
    process = start_simulator()
    expect send_unchecked(move_by(3, 1), 99) == []
    expect send_unchecked(move_by(drill, 400), 99).last() == :collided
    expect process.stderr() == "collision: \"drill against the deck\"\n"
    expect run_command("truth rig").stdout.ends_with("collisions: 1\n")
  })
}

test "a joint that loses its controller stops, or finishes its move if it's told to" {
  (on_loss, position) = each(("stop", 16), ("finish", 200))
  with_rig(() => {
    _ = start_simulator("--on-loss {on_loss}")
    expect send_unchecked(move_by(shoulder, 200), 1) == [:progress(8)]
    wait(2s)
    expect true_position(shoulder) == position
  })
}

test "finished moves leave exact positions and exact travel" {
  with_simulator(() => {
    expect run_command("move rig shoulder +100").exit_code == 0
    expect run_command("move rig shoulder -30").exit_code == 0
    moved = """
      joint     position  travel
      shoulder        70     130
      elbow          -50      50
      drill            0       0

      """
    expect run_command("move rig elbow -50") == CommandResult { stdout: moved }
    expect run_command("status rig").stdout == moved
    expect run_command("truth rig").stdout == "{moved}collisions: 0\n"
  })
}

test "a move that's refused says why, and changes nothing" {
  with_rig(() => {
    expect run_command("move rig drill 1").stderr.starts_with("arm: can't reach the simulator: ")
    _ = start_simulator()
    expect run_command("move rig drill 200")
      == refusal(3, "refused: that move risks drill against the deck (shoulder at 0, drill at 150)")
    expect run_command("move rig drill -2000000000")
      == refusal(3, "refused: that move risks drill against its hard stop (drill at -2000000000)")
    expect run_command("move rig wrist 1") == refusal(2, "no joint is named wrist")
    expect run_command("move rig drill 2000000001").exit_code == 2
    expect run_command("status rig").stdout == at_switches
    expect run_command("truth rig").stdout == "{at_switches}collisions: 0\n"
  })
}

test "a kill leaves a range, and a move has to be safe for all of it" {
  sim.set_max_delay(0ms)  // The last progress that's saved depends on exact times.
  with_rig(() => {
    _ = start_simulator("--on-loss finish")
    kill_after(1s, "move rig shoulder 800")
    expect run_command("status rig").stdout.lines()[1]
      == "shoulder  312..800     800  unfinished: 312 confirmed of +800"

    // The shoulder is clear of the deck, but the controller can't know that.
    expect run_command("move rig drill 200") == refusal(
      3,
      "refused: that move risks drill against the deck (shoulder at 312, drill at 150)",
    )
    expect true_position(shoulder) == 800
  })
}

test "a second controller is turned away, but anyone may watch" {
  with_simulator(() => {
    first = start_command("move rig shoulder 800")
    wait(100ms)
    expect run_command("status rig").stdout.contains("0..800")
    expect run_command("move rig elbow 5") == refusal(1, "another controller is using this rig")
    expect first.wait_for_exit(5s) == 0
  })
}

test "a move whose simulator dies is left unfinished" {
  with_rig(() => {
    arm = start_simulator()
    moving = start_command("move rig shoulder 800 --save-every 1h")
    wait(500ms)
    arm.signal(:kill)
    expect moving.wait_for_exit(1s) == 1
    expect moving.stderr() == "arm: lost contact with the simulator\n"
    expect run_command("status rig").stdout.contains(" 0..800")
  })
}

test "there's nothing to recover while every joint is known" {
  with_simulator(() => {
    expect run_command("plan rig") == CommandResult { stdout: "every joint is known exactly\n" }
    expect run_command("recover rig") == CommandResult { stdout: at_switches }
  })
}

test "recovery pulls in the drill, and lowers the elbow between the wheel and the mast" {
  with_simulator(() => {
    lose_shoulder(300)
    steps = """
      to find the switch of shoulder:
        drill -51
        shoulder -599 or until its switch
        elbow -201
        shoulder -801 or until its switch

      """
    expect run_command("plan rig") == CommandResult { stdout: steps }

    recovered = run_command("recover rig")
    expect recovered.exit_code == 0 and recovered.stdout.contains("shoulder is on its switch\n")
    expect [shoulder, elbow, drill].map(joint => true_position(joint)) == [0, 199, 149]
    expect run_command("plan rig").stdout == "every joint is known exactly\n"
    expect run_command("truth rig").stdout.ends_with("collisions: 0\n")
  })
}

test "a known joint that moves aside onto its switch isn't announced as found" {
  with_machine(() => {
    write_file("flush.json", rover_json.replace("[150, 400]", "[1, 400]"))
    expect run_command("init rig flush.json").exit_code == 0
    _ = start_simulator()
    make_moves(["shoulder 750", "drill 30"])
    kill_after(70ms, "move rig shoulder 100")
    expect run_command("recover rig").stdout.lines()[..3]
      == ["drill -30", "shoulder -850 or until its switch", "shoulder is on its switch"]
  })
}

test "a range that's too wide to wait between the wheel and the mast is explained, and stays" {
  width = each(399, 700)
  with_simulator(() => {
    lose_shoulder(width)
    why = """
      shoulder has no safe way from 1100..{1100 + width} to its switch at 0:
        moving -1100 risks drill against the deck (shoulder at 0, drill at 200)
        every way between the hard stops risks forearm against the mast or forearm against the wheel

      """
    blocked = refusal(3, "no safe recovery for 1 joint")
    before = run_command("status rig").stdout
    expect run_command("plan rig") == CommandResult { ..blocked, stdout: why }
    expect run_command("recover rig") == CommandResult { ..blocked, stdout: before + why }
  })
}

test "a recovery with eight steps to spare can be killed, and a second one finishes" {
  delay = each(100ms, 700ms, 1900ms)
  with_simulator(() => {
    make_moves(["shoulder 600", "elbow 400", "shoulder 500"])
    kill_after(200ms, "move rig shoulder 390 --save-every 1h")
    expect run_command("status rig").stdout.contains("1100..1490")
    expect run_command("plan rig").exit_code == 0

    kill_after(delay, "recover rig")
    expect run_command("plan rig").exit_code == 0
    expect run_command("recover rig").exit_code == 0 and check_rules()
  })
}

test "plan warns only if the shoulder has no step to spare between the wheel and the mast" {
  (width, warning) = each((390, ""), (397, ""), (398, recovery_warning))
  with_simulator(() => {
    make_moves(["shoulder 600", "elbow 400", "shoulder 500"])
    kill_after(200ms, "move rig shoulder {width} --save-every 1h")
    steps = """
      to find the switch of shoulder:
        shoulder -599 or until its switch
        elbow -201
        shoulder -{501 + width} or until its switch

      """
    expect run_command("plan rig") == CommandResult { stdout: steps + warning }

    recovered = run_command("recover rig")
    expect recovered.exit_code == 0 and check_rules()
    expect recovered.stdout.starts_with("{warning}shoulder -599 or until its switch\nelbow -201\n")
  })
}

test "a known joint that moves aside is risky if a kill could leave it with no way" {
  (has_floor, warning) = each((false, ""), (true, recovery_warning))
  with_machine(() => {
    write_file(
      "gate.json",
      gate_json(speed: 1, more_zones: if has_floor { [floor_json] } else { [] }),
    )
    expect run_command("init rig gate.json").exit_code == 0
    _ = start_simulator()
    make_moves(["lift 5", "slide 7", "lift 3"])
    kill_after(200ms, "move rig slide 1")
    steps = "to find the switch of slide:\n  lift -3\n  slide -8 or until its switch\n"
    expect run_command("plan rig") == CommandResult { stdout: steps + warning }
    expect run_command("recover rig").stdout.starts_with("{warning}lift -3\nslide -8")
    expect check_rules()
  })
}

test "a joint with no room for a whole search finds its switch only if that's near" {
  (start, exit_code) = each((-150, 0), (-500, 3))
  with_simulator(() => {
    make_moves(["elbow {start}"])
    kill_after(200ms, "move rig elbow {800 - start}")
    planned = run_command("plan rig")
    expect planned.exit_code == 3
    expect planned.stdout.starts_with("to look for the switch of elbow, which may be out of reach:")
    expect run_command("recover rig").exit_code == exit_code
    expect run_command("truth rig").stdout.ends_with("collisions: 0\n")
  })
}

// A service is started again after a fault has ended it.
fn with_simulator_service(scene: fn()) {
  with_rig(() => {
    main_host().start_service("simulate rig --on-loss {each("stop", "finish")}")
    scene()
  })
}

fn check_rules_and_recover() {
  _ = check_rules()
  expect run_command("recover rig").exit_code == 0
  main_host().power_loss()
  expect check_rules()
}

test "the rules hold whatever fails during a move" {
  with_simulator_service(() => {
    make_moves(["elbow -20"])
    _ = simulate(() => run_command("move rig elbow 35 --save-every 0s"))
    check_rules_and_recover()
  })
}

test "the rules hold whatever fails during a recovery" {
  set_time_limit(120s)
  with_simulator_service(() => {
    make_moves(["elbow -10"])
    kill_after(70ms, "move rig elbow 50")
    expect not check_rules()
    _ = simulate(() => run_command("recover rig --save-every 0s"))
    check_rules_and_recover()
  })
}

test "controllers that start together take turns, or are turned away" {
  with_simulator(() => {
    results = simulate(only: [], () => tasks.map_index(3, _ => run_command("move rig elbow 20")))
    made = results.count(result => result.exit_code == 0)
    busy = results.count(result => result == refusal(1, "another controller is using this rig"))
    expect made >= 1 and made + busy == 3
    expect check_rules() and true_position(elbow) == 20 * made
  })
}

test "a simulator that freezes is given up on, and the journal covers what it does on waking" {
  with_simulator(() => {
    moving = start_command("move rig shoulder 800")
    wait(500ms)
    main_host().set_disk_fault(:stalled("rig/simulator"))
    expect moving.wait_for_exit(15s) == 1
    expect moving.stderr() == "arm: lost contact with the simulator\n"
    main_host().set_disk_fault(:ok)
    wait(5s)
    check_rules_and_recover()
  })
}
