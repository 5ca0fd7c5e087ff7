// Runs the real `go` and `resume` on the example arms.
import tasks
import server/scenarios { CommandResult, main_host, run_command, start_command, wait }
import ./helpers/samples { drilling_goal }
import ./helpers/scenes {
  check_rules, kill_after, recovery_warning, lose_shoulder, make_moves, refusal, route_warning,
  saved_journal, saved_truth, start_simulator, true_pose, with_bulkhead, with_rig, with_simulator,
}

with scenarios

const waiting = "goal: shoulder 1400, elbow 400, drill 200\n"

test "go prints each move of its route, makes it in strides, and ends with the status" {
  (options, pieces) = each(("", 36 + 16 + 21 + 8), ("--stride 500 --save-every 1s", 6))
  with_simulator(() => {
    printed = """
      shoulder +899
      elbow +400
      shoulder +501
      drill +200
      joint     position  travel
      shoulder      1400    1400
      elbow          400     400
      drill          200     200

      """
    expect run_command("go rig {drilling_goal} {options}") == CommandResult { stdout: printed }
    expect check_rules() and true_pose() == [1400, 400, 200] and saved_journal().goal is none
    expect saved_truth().tally.count == pieces
  })
}

test "go needs a joint and a simulator, and saves no goal without them" {
  with_rig(() => {
    bare = run_command("go rig")
    expect bare.exit_code == 2 and bare.stdout == ""
    expect run_command("go rig elbow=5").stderr.starts_with("arm: can't reach the simulator: ")
    expect saved_journal().goal is none
  })
}

test "go recovers first, and brings back the unnamed joints that moved aside" {
  with_simulator(() => {
    lose_shoulder(300)
    gone = run_command("go rig shoulder=1400")
    expect gone.exit_code == 0 and check_rules() and true_pose() == [1400, 400, 200]
    expect gone.stdout == """
      drill -51
      shoulder -599 or until its switch
      elbow -201
      shoulder -801 or until its switch
      shoulder is on its switch
      shoulder +899
      elbow +201
      shoulder +501
      drill +51
      {run_command("status rig").stdout}
      """
  })
}

test "if its recovery is blocked, go ends as recover does, and the goal waits" {
  with_simulator(() => {
    lose_shoulder(700)
    (table, planned) = (run_command("status rig").stdout, run_command("plan rig"))
    blocked = CommandResult { ..planned, stdout: table + waiting + planned.stdout }
    expect blocked.exit_code == 3 and run_command("go rig shoulder=1400") == blocked
    expect run_command("recover rig") == blocked and run_command("plan rig") == planned
  })
}

test "a goal outlasts a kill, a recovery and even a move onto it, and plan shows its route" {
  with_simulator(() => {
    kill_after(300ms, "go rig elbow=400 --stride 400")
    goal = "\ngoal: shoulder 0, elbow 400, drill 0\n"
    expect not check_rules() and run_command("status rig").stdout.ends_with(goal)
    expect run_command("plan rig").stdout.ends_with("switch\nto reach the goal:\n  elbow +400\n")
    expect run_command("recover rig").stdout.ends_with(goal)
    expect run_command("move rig elbow 400").stdout.ends_with(goal)
    expect run_command("plan rig").stdout.ends_with("exactly\nthe goal needs no more moves\n")
    expect not run_command("truth rig").stdout.contains("goal")
  })
}

test "another go replaces the goal, and takes nothing from it" {
  (goal, pose) = each(("shoulder=0", [0, 0, 0]), ("elbow=5", [0, 5, 0]))
  with_simulator(() => {
    kill_after(300ms, "go rig {drilling_goal}")
    expect run_command("recover rig").stdout.ends_with(waiting)
    expect run_command("go rig {goal}").exit_code == 0 and true_pose() == pose
    expect not run_command("status rig").stdout.contains("goal")
  })
}

test "a route's warning comes once, above its first risky move, which goes a step at a time" {
  with_bulkhead(() => {
    _ = start_simulator()
    expect run_command("go rig slide=7 lift=8").stdout
      .starts_with("lift +5\nslide +7\n{route_warning}lift +3\njoint ")
    expect saved_truth().tally.count == 1 + 1 + 3
  })
}

test "a recovery's warning doesn't stand in for the route's" {
  with_bulkhead(() => {
    _ = start_simulator()
    make_moves(["lift 5", "slide 5", "lift 3"])
    kill_after(30ms, "move rig slide 3 --save-every 1h")
    expect not check_rules()
    printed = run_command("go rig slide=7").stdout
    expect printed.starts_with(recovery_warning) and printed.count(route_warning) == 1
    expect true_pose() == [7, 8]
  })
}

test "with no goal waiting, resume says so and moves nothing, not even to recover" {
  no_goal = refusal(1, "no goal is waiting")
  with_rig(() => {
    expect run_command("resume rig") == no_goal
    _ = start_simulator()
    expect run_command("go rig elbow=5").exit_code == 0
    kill_after(200ms, "move rig shoulder 300")
    wait(1s)
    before = (saved_journal(), saved_truth())
    expect run_command("resume rig") == no_goal and (saved_journal(), saved_truth()) == before
  })
}

test "resume reaches the goal of a killed go, with an unnamed joint where it was at first" {
  delay = each(100ms, 3200ms, 4500ms, 6s)
  with_rig(() => {
    _ = start_simulator("--on-loss {each("stop", "finish")}")
    make_moves(["elbow -100"])
    kill_after(delay, "go rig shoulder=1400")
    kill_after(500ms, "resume rig")
    expect run_command("status rig").stdout.ends_with("goal: shoulder 1400, elbow -100, drill 0\n")
    resumed = run_command("resume rig --stride 300 --save-every 1s")
    expect resumed.exit_code == 0 and resumed.stdout.ends_with(run_command("status rig").stdout)
    expect check_rules() and true_pose() == [1400, -100, 0] and saved_journal().goal is none
  })
}

test "a second controller can't replace the goal of one that's on its way" {
  with_simulator(() => {
    first = start_command("go rig {drilling_goal}")
    wait(100ms)
    for command in ["go rig elbow=5", "resume rig"] {
      expect run_command(command) == refusal(1, "another controller is using this rig")
      expect run_command("status rig").stdout.ends_with(waiting)
    }

    expect first.wait_for_exit(20s) == 0 and true_pose() == [1400, 400, 200]
  })
}

test "of several goes that start together, each arrives or is turned away" {
  goals = ["shoulder=20", "elbow=30", "drill=40"]
  with_simulator(() => {
    results =
      simulate(only: [], () => tasks.map_index(3, index => run_command("go rig {goals[index]}")))
    expect check_rules() and saved_journal().goal is none and true_pose() != [0, 0, 0]
    for joint, result in results {
      was_busy = result == refusal(1, "another controller is using this rig")
      expect was_busy or result.exit_code == 0
      expect true_pose()[joint] == if was_busy { 0 } else { 20 + 10 * joint }
    }
  })
}

test "whatever fails during a go, it hasn't begun, or has arrived, or resume arrives" {
  set_time_limit(120s)
  with_rig(() => {
    main_host().start_service("simulate rig --on-loss {each("stop", "finish")}")
    make_moves(["drill 5"])
    gone = simulate(() => run_command("go rig shoulder=10 elbow=-30 --save-every 0s"))
    main_host().power_loss()
    _ = start_simulator()
    is_exact = check_rules()
    if saved_journal().goal is some(goal) {
      expect goal == [10, -30, 5] and gone.exit_code != 0
      expect run_command("resume rig").exit_code == 0
      main_host().power_loss()
      expect check_rules() and true_pose() == goal and saved_journal().goal is none
    } else {
      has_not_begun = gone.exit_code != 0 and saved_truth().tally.count == 1
      expect is_exact and (has_not_begun or true_pose() == [10, -30, 5])
    }
  })
}
