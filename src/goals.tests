// Runs the real `plan` with a goal, and `go` with the goals that it refuses.
import server/scenarios { CommandResult, run_command, wait }
import ./helpers/rig_files { copy_of, journal_path }
import ./helpers/scenes {
  kill_after, recovery_warning, lose_shoulder, refusal, route_warning, saved_journal, saved_truth,
  start_simulator, with_bulkhead, with_rig, with_simulator,
}

with scenarios

test whole_number {
  "+7"                    => 7
  "-007"                  => -7
  "99999999999999999999"  => Int.max_value()
  "-99999999999999999999" => Int.min_value()
  "-+7"                   => none
  "-"                     => none
  "1e3"                   => none
}

const all_known = "every joint is known exactly\n"

fn route_lines(moves: [Str]) -> Text { "to reach the goal:\n  {moves.join("\n  ")}\n" }

test "plan prints the route to a goal, with no simulator, and saves nothing" {
  (goal, route) = each(
    (
      "drill=200 elbow=400 shoulder=1400",
      route_lines(["shoulder +899", "elbow +400", "shoulder +501", "drill +200"]),
    ),
    (
      "shoulder=1400 elbow=-100",
      route_lines(["shoulder +899", "elbow +301", "shoulder +501", "elbow -401"]),
    ),
    (
      "shoulder=+1400",  // The elbow moves aside, and comes back.
      route_lines(["shoulder +899", "elbow +301", "shoulder +501", "elbow -301"]),
    ),
    ("elbow=0", "the goal needs no more moves\n"),
  )

  with_rig(() => {
    saved = copy_of(journal_path)
    expect run_command("plan rig {goal}") == CommandResult { stdout: all_known + route }
    expect copy_of(journal_path) == saved
  })
}

test "the route starts where recovery would end, and brings back the joints that it moved aside" {
  with_simulator(() => {
    lose_shoulder(300)
    recovery = run_command("plan rig").stdout
    route = route_lines(["shoulder +899", "elbow +201", "shoulder +501", "drill +51"])
    expect run_command("plan rig shoulder=1400") == CommandResult { stdout: recovery + route }
  })
}

test "a recovery's warning comes before the route, and a blocked recovery has no route" {
  (width, route) = each((398, route_lines(["elbow +201", "drill -149"])), (399, ""))
  with_simulator(() => {
    lose_shoulder(width)
    today = run_command("plan rig")
    expect today.stdout.ends_with(recovery_warning) or today.exit_code == 3
    expect run_command("plan rig shoulder=0 drill=0")
      == CommandResult { ..today, stdout: today.stdout + route }
  })
}

// The goal is refused by both commands, and neither file changes.
fn check_goal_refused(goal: Str, refused: CommandResult) {
  before = (saved_journal(), saved_truth())
  for command in ["plan", "go"] { expect run_command("{command} rig {goal}") == refused }
  expect (saved_journal(), saved_truth()) == before
}

test "a goal with a mistake in it, or that's forbidden, is refused" {
  (goal, exit_code, message) = each(
    ("shoulder=0 wrist=1", 2, "no joint is named wrist"),
    ("shoulder=800 shoulder=800", 2, "shoulder is named twice"),
    ("shoulder=1.5", 2, "the position of shoulder has to be a whole number"),
    ("shoulder=", 2, "the position of shoulder has to be a whole number"),
    ("shoulder", 2, "the position of shoulder has to be a whole number"),
    ("elbow=500", 2, "the goal has to name each uncertain joint: shoulder"),
    ("elbow=5000", 2, "the goal has to name each uncertain joint: shoulder"),
    (
      "shoulder=600",
      3,
      "refused: that goal risks drill against the deck (shoulder at 600, drill at 200)",
    ),
    ("shoulder=1801", 3, "refused: that goal risks shoulder against its hard stop"),
    ("shoulder=-{"9".repeat(30)}", 3, "refused: that goal risks shoulder against its hard stop"),
  )

  with_simulator(() => {
    // Recovery is open, or else it's blocked and an earlier goal is waiting.
    width = each(300, 700)
    lose_shoulder(width)
    if width == 700 { expect run_command("go rig shoulder=1400").exit_code == 3 }
    wait(1s)
    check_goal_refused(goal, refusal(exit_code, message))
  })
}

test "a route with a risky step ends with a warning" {
  with_bulkhead(() => {
    route = route_lines(["lift +5", "slide +7", "lift +3"])
    expect run_command("plan rig slide=7 lift=8")
      == CommandResult { stdout: all_known + route + route_warning }
    expect run_command("plan rig slide=7 lift=5")
      == CommandResult { stdout: all_known + route_lines(["lift +5", "slide +7"]) }
  })
}

test "a goal that no moves reach is refused, with the zones that close every way" {
  with_bulkhead(() => {
    closed = refusal(3, "refused: every way to that goal risks floor or bulkhead")
    check_goal_refused("slide=10 lift=5", closed)

    _ = start_simulator()
    kill_after(70ms, "move rig lift 10")
    wait(1s)
    expect run_command("plan rig slide=10").exit_code == 2
    check_goal_refused("slide=10 lift=5", closed)
  })
}
