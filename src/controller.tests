// Gives the real controller a simulator that reads from a script, and so can say what isn't true.
import json
import streams
import server/scenarios { CommandResult, main_host, run_command, start_command }
import ./helpers/samples { elbow }
import ./helpers/scenes { refusal, saved_journal, with_rig }
import ./link { Reply, Report }

with scenarios

// Runs a command against a simulator that sends the first reply at once, and each later one when
// it's given a move. After the last, it hangs up.
fn run_against(command: Str, replies: [Text]) -> CommandResult {
  process = main_host().run_function(() => {
    {
      _running = Store.lock("rig", :simulator)
      listener = net.listen_at(rig.socket("rig"))
      started = start_command(command)
      :ok(connection) = listener.next_client() else panic("the controller connects")
      var moves = streams.LineReader.new_fail_fast(1024)
      for turn, reply in replies {
        if turn > 0 { expect connection.next_line(edit moves) }
        connection.add(reply)
      }

      started
    } catch e {
      panic("{e}")
    }
  })

  exit_code = process.wait_for_exit(1s) else panic("the controller ends")
  CommandResult { exit_code, stdout: process.stdout(), stderr: process.stderr() }
}

fn lines(reports: [Report], turn: Int = 1) -> Text {
  home = main_host().run_function(() => {
    Store.lock("rig", :simulator).home() catch e { panic("{e}") }
  })

  reports
    .map(report => "{json.encode(Reply { version: link.version, home, turn, report })}\n")
    .join("")
}

fn ready() -> Report { :ready(saved_journal().tally, saved_journal().counted_on) }

fn greeting() -> Text { lines([ready()], turn: 0) }

// The ends of the elbow's range, and its travel.
fn elbow_record() -> (Int, Int, Int) {
  track = saved_journal().tracks[elbow]
  (track.range().low, track.range().high, track.travel())
}

fn contradiction() -> CommandResult { refusal(1, "the simulator's report contradicts the journal") }

fn out_of_turn() -> CommandResult { refusal(1, "the simulator's report came out of turn") }

fn lost_contact() -> CommandResult { refusal(1, "lost contact with the simulator") }

test "a script that's true is believed" {
  with_rig(() => {
    reports = lines([:progress(0), :progress(40), :progress(40), :stopped(100, false)])
    expect run_against("move rig elbow 100", [greeting(), reports]).exit_code == 0
    expect elbow_record() == (100, 100, 100)
  })
}

test "a report that can't be true is refused, whether or not it was due to be saved" {
  (save_every, saved_progress) = each(("0s", 40), ("1h", 0))
  wrong: Report = each(
    :stopped(99, false),  // It stops short.
    :stopped(0, true),    // Only a search may stop short at the switch.
    :stopped(101, false),
    :stopped(100, true),
    :progress(39),
    :progress(101),
  )

  with_rig(() => {
    reports = lines([:progress(40), wrong, :stopped(100, false)])
    expect run_against("move rig elbow 100 --save-every {save_every}", [greeting(), reports])
      == contradiction()
    expect elbow_record() == (saved_progress, 100, 100)
  })
}

test "a search may stop short only at its switch, and only where that could be" {
  wrong: List<Report> = each(
    [:stopped(70, false)],
    [:stopped(39, true)],
    [:stopped(100, false)],
    [:progress(70), :stopped(69, true)],
  )

  with_rig(() => {
    _ = run_against("move rig elbow 100 --save-every 0s", [greeting(), lines([:progress(40)])])
    expect run_against("recover rig --stride 100 --save-every 1h", [greeting(), lines(wrong)])
      == CommandResult { ..contradiction(), stdout: "elbow -100 or until its switch\n" }
    expect elbow_record() == (0, 100, 200)
  })
}

test "a move that passes the switch may not stop short there" {
  with_rig(() => {
    _ = run_against("move rig elbow 30", [greeting(), lines([:stopped(30, false)])])
    expect run_against("move rig elbow -100", [greeting(), lines([:stopped(30, true)])])
      == contradiction()
    expect elbow_record() == (-70, 30, 130)
  })
}

test "reports that break off, or aren't messages, leave the move unfinished" {
  with_rig(() => {
    end = lines([:stopped(100, false)])
    rest = each(
      "",
      end.first_bytes(end.size / 2),
      end.trim_end(),
      "\n{end}",
      end.replace("100", "-100"),
      end.replace("stopped", "stalled"),
      "{" ".repeat(2000)}{end}",
    )

    reports = lines([:progress(40)]) + rest
    expect run_against("move rig elbow 100 --save-every 0s", [greeting(), reports])
      == lost_contact()
    expect elbow_record() == (40, 100, 100)
  })
}

test "a collision leaves the move unfinished" {
  with_rig(() => {
    expect run_against("move rig elbow 100", [greeting(), lines([:collided])])
      == refusal(1, "the arm hit something that the journal didn't foresee")
    expect elbow_record() == (0, 100, 100)
  })
}

test "no move is begun without a greeting" {
  with_rig(() => {
    (first, outcome) = each(
      ("", lost_contact()),
      (greeting().replace(`"version":4,`, ""), lost_contact()),
      (greeting().replace(`"version":4`, `"version":3`), lost_contact()),
      (greeting().replace(`"version":4`, `"version":5`), lost_contact()),
      (
        greeting().replace(`"inode":`, `"inode":1`),
        refusal(1, "can't reach the simulator: the socket leads to another rig's"),
      ),
      (lines([:progress(5), ready()], turn: 0), out_of_turn()),
      (lines([:stopped(100, false)], turn: 0), out_of_turn()),
      (lines([ready()], turn: 1), out_of_turn()),
    )

    expect run_against("move rig elbow 100", [first]) == outcome
    expect elbow_record() == (0, 0, 0)
  })
}

test "a second greeting, or a report of another move, is refused" {
  end: Report = :stopped(100, false)
  with_rig(() => {
    wrong = each(lines([ready()]), greeting(), lines([end], turn: 0), lines([end], turn: 2))
    reports = lines([:progress(40)]) + wrong + lines([end])
    expect run_against("move rig elbow 100 --save-every 0s", [greeting(), reports]) == out_of_turn()
    expect elbow_record() == (40, 100, 100)
  })
}

test "a repeat of one move's end isn't taken for the end of the next" {
  with_rig(() => {
    _ = run_against("move rig elbow 100 --save-every 0s", [greeting(), lines([:progress(60)])])
    end = lines([:stopped(25, false)])
    expect run_against("recover rig --stride 25", [greeting(), end + end, ""])
      == CommandResult { ..out_of_turn(), stdout: "elbow -100 or until its switch\n" }
    expect elbow_record() == (10, 75, 150)
  })
}
