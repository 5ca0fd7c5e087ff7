// Runs the real `forbid` and `allow` on the example arm.
import tasks
import server/scenarios {
  CommandResult, check_all_or_nothing, main_host, run_command, start_command, wait, write_file,
}
import ./helpers/rig_files { Backup, copy_of, truth_path }
import ./helpers/samples { drilling_goal }
import ./helpers/scenes {
  check_refusal_keeps_journal, check_rules, check_zones_change, kill_after, lose_shoulder,
  make_moves, refusal, saved_journal, saved_truth, start_simulator, true_pose, with_rig,
  with_simulator,
}

with scenarios

const forbid_rock = `forbid rig "forearm against the rock" shoulder=1200..1300 elbow=-600..450`
const allow_rock = `allow rig "forearm against the rock"`

fn check_route(moves: [Str]) {
  stdout = "every joint is known exactly\nto reach the goal:\n  {moves.join("\n  ")}\n"
  expect run_command("plan rig {drilling_goal}") == CommandResult { stdout }
}

// A new rig's files, as a build that couldn't add zones saved them.
const older_journal = [
  `{"arm":{"joints":[`,
  `{"name":"shoulder","limits":{"low":0,"high":1800},"switch":0,"speed":400},`,
  `{"name":"elbow","limits":{"low":-600,"high":900},"switch":0,"speed":600},`,
  `{"name":"drill","limits":{"low":0,"high":400},"switch":0,"speed":300}],"zones":[`,
  `{"name":"drill against the deck",`,
  `"spans":[{"low":0,"high":700},{"low":-600,"high":900},{"low":150,"high":400}]},`,
  `{"name":"forearm against the mast",`,
  `"spans":[{"low":300,"high":500},{"low":200,"high":900},{"low":0,"high":400}]},`,
  `{"name":"forearm against the wheel",`,
  `"spans":[{"low":900,"high":1000},{"low":-600,"high":300},{"low":0,"high":400}]}]},"tracks":[`,
  `{"switch":0,"confirmed_range":{"low":0,"high":0},"confirmed_travel":0},`,
  `{"switch":0,"confirmed_range":{"low":0,"high":0},"confirmed_travel":0},`,
  `{"switch":0,"confirmed_range":{"low":0,"high":0},"confirmed_travel":0}],`,
  `"tally":{"rig_id":4765802489725068,"count":0},"counted_on":0}`,
  "\n9c0619a4\n",
].join("")

const older_truth = [
  `{"arm":{"joints":[`,
  `{"name":"shoulder","limits":{"low":0,"high":1800},"switch":0,"speed":400},`,
  `{"name":"elbow","limits":{"low":-600,"high":900},"switch":0,"speed":600},`,
  `{"name":"drill","limits":{"low":0,"high":400},"switch":0,"speed":300}],"zones":[`,
  `{"name":"drill against the deck",`,
  `"spans":[{"low":0,"high":700},{"low":-600,"high":900},{"low":150,"high":400}]},`,
  `{"name":"forearm against the mast",`,
  `"spans":[{"low":300,"high":500},{"low":200,"high":900},{"low":0,"high":400}]},`,
  `{"name":"forearm against the wheel",`,
  `"spans":[{"low":900,"high":1000},{"low":-600,"high":300},{"low":0,"high":400}]}]},"motors":[`,
  `{"switch":0,"position":0,"travel":0},`,
  `{"switch":0,"position":0,"travel":0},`,
  `{"switch":0,"position":0,"travel":0}],"collisions":0,`,
  `"tally":{"rig_id":4765802489725068,"count":0},"last_taken":0}`,
  "\nec7569a1\n",
].join("")

test "an older rig's route goes over a rock until that's taken away, all with no simulator" {
  with_rig(() => {
    Backup { journal: copy older_journal.bytes, truth: copy older_truth.bytes }.restore()
    check_zones_change(forbid_rock)
    check_refusal_keeps_journal(
      `forbid rig "forearm against the rock" drill=300..400`,
      2,
      `there's already a zone named "forearm against the rock"`,
    )
    check_refusal_keeps_journal(
      "forbid rig crane elbow=901..1000",
      2,
      `"crane" is outside the limits of elbow`,
    )
    check_refusal_keeps_journal(
      "forbid rig cradle shoulder=0..100 elbow=-50..0",
      3,
      `refused: the arm may be in "cradle", at shoulder 0, elbow 0, drill 0`,
    )
    check_refusal_keeps_journal(
      `allow rig "forearm against the wheel"`,
      2,
      `no added zone is named "forearm against the wheel"`,
    )
    check_route(["shoulder +899", "elbow +451", "shoulder +501", "elbow -51", "drill +200"])
    check_zones_change(allow_rock)
    check_route(["shoulder +899", "elbow +400", "shoulder +501", "drill +200"])
    expect copy_of(truth_path) == older_truth.bytes
  })
}

test "a name is any that a description could have, and is free again once its zone has gone" {
  name = each("rock", "-north", "--rock", "a=1..2", "' Fels über '")
  with_rig(() => {
    before = saved_journal()
    for _ in 0..2 {
      check_zones_change("forbid rig {name} drill=5..9")
      check_zones_change("allow rig {name}")
    }

    expect saved_journal() == before
    check_refusal_keeps_journal("allow rig rock", 2, `no added zone is named "rock"`)
    check_refusal_keeps_journal("forbid rig rock", 2, `"rock" names no joint`)
    check_refusal_keeps_journal(
      "forbid rig '' drill=5..9",
      2,
      `the name "" must be one line that isn't blank`,
    )
  })
}

test "moves keep clear of a zone from then on, and the simulator needs no restart" {
  with_simulator(() => {
    check_zones_change(forbid_rock)
    expect run_command("go rig {drilling_goal}").stdout.contains("elbow +451\n")
    hit = "forearm against the rock (shoulder at 1200, elbow at 400)"
    expect run_command("move rig shoulder -200") == refusal(3, "refused: that move risks {hit}")
    expect run_command("go rig shoulder=1200") == refusal(3, "refused: that goal risks {hit}")
    check_zones_change(allow_rock)
    make_moves(["shoulder -200"])
    expect check_rules() and true_pose() == [1200, 400, 200]
  })
}

test "a zone comes after those that the rig has" {
  with_rig(() => {
    for name in ["a", "b"] { check_zones_change("forbid rig {name} drill=100..400") }
    check_zones_change("allow rig a")
    check_zones_change("forbid rig a drill=100..400")
    expect run_command("plan rig drill=100").stderr.contains("risks b (")
    expect run_command("plan rig drill=150").stderr.contains("risks drill against the deck (")
  })
}

test "a joint that's still running on is anywhere in its range, and isn't waited for" {
  with_rig(() => {
    _ = start_simulator("--on-loss finish")
    kill_after(100ms, "move rig shoulder 800")
    check_zones_change("forbid rig crane shoulder=801..850")
    expect true_pose()[0] < 800
    check_refusal_keeps_journal(
      "forbid rig rock shoulder=800..850",
      3,
      `refused: the arm may be in "rock", at shoulder 800, elbow 0, drill 0`,
    )
    expect run_command("recover rig").exit_code == 0 and check_rules()
  })
}

test "a zone may close a joint's way to its switch, until it's taken away" {
  with_simulator(() => {
    make_moves(["shoulder 100"])
    kill_after(100ms, "move rig shoulder 100")
    check_zones_change("forbid rig cradle shoulder=0..10")
    blocked = run_command("recover rig")
    expect blocked.exit_code == 3 and blocked.stdout.ends_with("hard stops risks cradle\n")
    check_zones_change("allow rig cradle")
    expect run_command("recover rig").exit_code == 0 and check_rules()
  })
}

// Leaves the shoulder at 375..400, with a goal of 800 waiting.
fn interrupt_swing() {
  going = start_command("go rig shoulder=800")
  while saved_journal().ranges()[0].high < 400 { wait(5ms) }
  going.signal(:kill)
  wait(1s)
}

const swing_status = """
  joint     position  travel
  shoulder  375..400     400  unfinished: 0 confirmed of +25
  elbow            0       0
  drill            0       0
  goal: shoulder 800, elbow 0, drill 0

  """

test "a zone may shut off a waiting goal, which goes on waiting until the zone is taken away" {
  (ranges, why) = each(
    ("shoulder=600..620", "every way to that goal risks rock"),
    ("shoulder=800..800", "that goal risks rock (shoulder at 800)"),
  )

  with_simulator(() => {
    interrupt_swing()
    before = true_pose()
    check_zones_change("forbid rig rock {ranges}")
    for command in ["resume rig", "plan rig"] {
      check_refusal_keeps_journal(command, 3, "refused: {why}")
    }

    expect run_command("status rig") == CommandResult { stdout: swing_status }
    expect true_pose() == before

    check_zones_change("allow rig rock")
    expect run_command("resume rig").exit_code == 0 and check_rules()
    expect true_pose() == [800, 0, 0]
  })
}

test "a zone may block the recovery that a waiting goal needs, until it's taken away" {
  why = """
    shoulder has no safe way from 375..400 to its switch at 0:
      moving -375 risks rock (shoulder at 100)
      every way between the hard stops risks rock

    """
  blocked = refusal(3, "no safe recovery for 1 joint")
  with_simulator(() => {
    interrupt_swing()
    check_zones_change("forbid rig rock shoulder=100..150")
    expect run_command("plan rig") == CommandResult { ..blocked, stdout: why }
    expect run_command("resume rig") == CommandResult { ..blocked, stdout: swing_status + why }

    check_zones_change("allow rig rock")
    expect run_command("resume rig").exit_code == 0 and check_rules()
    expect true_pose() == [800, 0, 0]
  })
}

test "resume goes around a zone that leaves a way to its goal" {
  with_simulator(() => {
    kill_after(300ms, "go rig {drilling_goal}")
    expect run_command("recover rig").exit_code == 0
    make_moves(["shoulder 100"])
    kill_after(100ms, "move rig shoulder 50 --save-every 1h")
    check_zones_change(forbid_rock)
    expect run_command("resume rig").stdout.contains("elbow +451\n")
    expect check_rules() and true_pose() == [1400, 400, 200]
  })
}

test "resume names a zone that covers its goal, even if its recovery is blocked as well" {
  with_simulator(() => {
    lose_shoulder(700)
    expect run_command("go rig shoulder=0 elbow=0 drill=0").exit_code == 3
    check_zones_change("forbid rig cradle shoulder=0..10")
    check_refusal_keeps_journal("resume rig", 3, "refused: that goal risks cradle (shoulder at 0)")
  })
}

test "a move that the simulator has received, but not yet saved, stays in doubt" {
  with_rig(() => {
    arm = start_simulator()
    unsaved = copy_of(truth_path)
    kill_after(100ms, "move rig elbow 100 --save-every 1h")
    arm.signal(:kill)
    saved = copy_of(truth_path)

    // The arm's file catches up only after the zone has been added.
    write_file(truth_path, unsaved)
    check_zones_change(forbid_rock)
    write_file(truth_path, saved)
    _ = start_simulator()
    expect saved_truth().tally.count == 1
    expect run_command("recover rig").exit_code == 0 and check_rules()
  })
}

test "no zone changes while another controller is using the rig" {
  with_simulator(() => {
    check_zones_change(forbid_rock)
    going = start_command("go rig {drilling_goal}")
    wait(100ms)
    for command in ["forbid rig crane drill=300..400", allow_rock] {
      expect run_command(command) == refusal(1, "another controller is using this rig")
    }

    expect going.wait_for_exit(20s) == 0 and saved_journal().added_zones == 1
  })
}

test "of commands that start together, each takes effect or is refused, and none is lost" {
  commands = [
    "forbid rig a elbow=20..20",
    "forbid rig b drill=9..9",
    "allow rig c",
    "move rig elbow 20",
  ]
  with_simulator(() => {
    check_zones_change("forbid rig c drill=5..5")
    done = simulate(only: [], () => tasks.map_index(4, index => run_command(commands[index])))
      .map(result => result.exit_code == 0)
    names = saved_journal().arm.zones.map(zone => zone.name)
    expect done == [names.has("a"), names.has("b"), not names.has("c"), true_pose()[1] == 20]
    expect done.has(true) and not (done[0] and done[3]) and check_rules()
  })
}

test "a zone is added or taken away whole or not at all" {
  command = each(forbid_rock, "allow rig crane")
  with_rig(() => {
    check_zones_change("forbid rig crane drill=200..400")
    check_all_or_nothing(command, reads: [
      "status rig",
      "plan rig {drilling_goal}",
      "plan rig shoulder=1400",
    ])
  })
}

test "a zone that's said to be there already survives a power cut, even if its forbid was killed" {
  with_rig(() => {
    _ = simulate(() => run_command(forbid_rock))
    expect run_command(forbid_rock).exit_code is 0 | 2
    main_host().power_loss()
    expect saved_journal().added_zones == 1
  })
}
