// The command line, and the exit code and message for each way that a command can fail.
import cli
import error
import io
import ./arm { is_within }
import ./controller { Controller }
import ./description
import ./goals
import ./journal { Journal, Occupied, changes_only_added_zones }
import ./link { Link }
import ./mechanism { Mechanism }
import ./motion { Motion, Move }
import ./notice
import ./planner { Blockage }
import ./pilot
import ./register { Register }
import ./report
import ./rig
import ./risk
import ./route
import ./sealed
import ./simulator
import ./store { Store }
import ./track
import ./vetting

// A move is sent only after the journal has accepted it as safe, and has been saved with it.
claim before Link.send_move(_, sent) inside Controller.perform {
  Journal.begin(_, sent) returned _
    and last Store.save<Journal>(_, saved) returned _
    and saved.intends(sent)
}

// The journal is told of a move's progress and its end just as the arm reported them.
claim before Journal.confirm(_, joint, taken) inside Controller.perform {
  last Link.send_move(_, sent) returned _
    and sent.joint == joint
    and last Link.receive_report(_) returned heard
    and heard == :progress(taken)
}

claim before Journal.finish(_, joint, taken, is_on_switch) inside Controller.perform {
  last Link.send_move(_, sent) returned _
    and sent.joint == joint
    and last Link.receive_report(_) returned heard
    and heard == :stopped(taken, is_on_switch)
}

// No move is begun until the journal has been checked against the arm's greeting, and settled by
// it.
claim before Controller.perform(_, _) {
  any Link.receive_report(_) returned greeting {
    greeting is :ready(tally, last_taken)
      and Journal.check_moves(_, tally, last_taken) returned _
      and Journal.settle_doubt(_, tally) returned _
  }
}

// Nor is a range reported, or a plan made, until a journal has passed that check.
claim before report.status(_) { last Journal.check_moves(_, _, _) returned _ }
claim before planner.plan(_, _) { last Journal.check_moves(_, _, _) returned _ }
claim before route.plan(_, _, _) { last Journal.check_moves(_, _, _) returned _ }

// Nor is a move begun, a range reported or a plan made from a journal that lacks an added zone.
claim before Controller.perform(_, _) { last Register.check_zones(_, _) returned _ }
claim before report.status(_) { last Register.check_zones(_, _) returned _ }
claim before planner.plan(_, _) { last Register.check_zones(_, _) returned _ }
claim before route.plan(_, _, _) { last Register.check_zones(_, _) returned _ }

// What's checked for those zones is the journal without the withheld ones.
claim before Register.check_zones(listed, checked) {
  last Register.without_withheld(withholding, _) returned counted
    and withholding == listed
    and counted == checked
}

// No goal replaces another until it has passed the check for one that can't be reached.
claim before Journal.aim(_, goal) { goals.check(_, _, goal) returned _ }

// The simulator says nothing before its first save has returned.
claim before Link.send_report(_, _) { Store.save<Mechanism>(_, _) returned _ }

// A motion journal for a simulated rover arm.
type Command =
  | init(rig: cli.File, description: cli.File)  // make a rig, with each joint on its switch
  | simulate(rig: cli.File, SimulateOptions)    // play the arm, until killed
  // move a joint up or down, if that's safe
  | move(rig: cli.File, joint: Text, steps: Offset, MoveOptions)
  | status(rig: cli.File)  // print where each joint might be
  // print how recover would go about it, and the route to a goal of JOINT=POSITION...
  | plan(rig: cli.File, goal: List<Text>)
  | recover(rig: cli.File, StrideOptions)  // bring each uncertain joint to its switch
  // bring the arm to a goal of JOINT=POSITION..., recovering first if it has to
  | go(rig: cli.File, goal: Targets, StrideOptions)
  | resume(rig: cli.File, StrideOptions)  // carry on to the goal that's waiting
  // add a zone, in which each JOINT=LOW..HIGH... is in its range
  | forbid(rig: cli.File, name: cli.AnyText, ranges: List<Text>)
  | allow(rig: cli.File, name: cli.AnyText)  // take away a zone that forbid added
  | truth(rig: cli.File)                     // print where each joint really is

data SimulateOptions {
  on_loss: simulator.OnLoss = :stop,  // what a moving joint does when its controller dies
}

data MoveOptions {
  save_every: Interval = 250ms,  // how often to save progress
}

data StrideOptions {
  stride: risk.Stride = 25,      // the most steps in one move
  save_every: Interval = 250ms,  // how often to save progress
}

type Offset = Int where -motion.max_steps <= it <= motion.max_steps
type Targets = List<Text> where it.size > 0
type Interval = Duration where it >= 0s

Command is cli.Cli
SimulateOptions is cli.Cli { on_loss as "--on-loss" }

const failed: u8 = 1
const bad_input: u8 = 2
const not_safe: u8 = 3

// A failure that already has its exit code and its message.
data Refusal { exit_code: u8, message: Text }

fn move_joint(folder: Path, name: Str, offset: Offset, options: MoveOptions) {
  var control = Controller.open(folder, options.save_every)
  joint = control.journal.arm.joints.find_where(each => each.name == name)
    else fail Refusal { exit_code: bad_input, message: "no joint is named {name}" }

  control.perform(Move { joint, motion: Motion.by(offset) }) catch journal.Unsafe(e) {
    danger = report.hazard_text(control.journal.arm, e.hazard)
    fail Refusal { exit_code: not_safe, message: "refused: that move risks {danger}" }
  }

  io.write_stdout(report.status(control.journal))
}

fn refuse_if_blocked(blockages: [Blockage]) {
  if blockages.is_empty() { return }
  fail Refusal {
    exit_code: not_safe,
    message: "no safe recovery for {blockages.size.with_noun("joint", "joints")}",
  }
}

// The goal that a command is about: one that's given as JOINT=POSITION..., or the one that's saved.
type GoalSource = given(words: List<Text>) | waiting

// Returns the goal unless it's refused. That's none if it's to be the waiting one, and none waits.
fn accepted_goal(journal: Journal, source: GoalSource) -> List<Int>? {
  goal = match source {
    :given(words) => goals.read(journal.arm, journal.ranges(), words)
    :waiting => try journal.goal
  }

  goals.check(journal.arm, journal.ranges(), goal) catch goals.Unreachable(why) {
    fail Refusal {
      exit_code: not_safe,
      message: "refused: {report.unreachable_text(journal.arm, why)}",
    }
  }

  goal
}

fn print_plan(folder: Path, source: GoalSource) {
  claim never uses files except [files.read, io.Folder.lock, io.File.lock]

  saved = vetting.for_watching(folder)
  goal = accepted_goal(saved, source)
  plan = planner.plan(saved.arm, saved.ranges())
  io.write_stdout(report.plan_text(saved.arm, plan))
  if risk.has_risky_step(saved.arm, saved.ranges(), plan) {
    io.write_stdout(report.recovery_warning)
  }

  refuse_if_blocked(plan.blockages)

  moves = route.plan(saved.arm, plan.ending, goal else return)
  io.write_stdout(report.route_text(saved.arm, moves))
  if risk.is_route_risky(saved.arm, plan.ending, moves) { io.write_stdout(report.route_warning) }
}

fn conclude(journal: Journal, blockages: [Blockage]) {
  io.write_stdout(report.status(journal))
  for blockage in blockages { io.write_stdout(report.explanation(journal.arm, blockage)) }

  refuse_if_blocked(blockages)
}

fn recover(folder: Path, options: StrideOptions) {
  var control = Controller.open(folder, options.save_every)
  blockages = pilot.recover(edit control, options.stride)
  conclude(control.journal, blockages)
}

fn required_goal(journal: Journal, source: GoalSource) -> List<Int> {
  accepted_goal(journal, source)
    else fail Refusal { exit_code: failed, message: "no goal is waiting" }
}

// Carries out both `go` and `resume`.
fn go(folder: Path, source: GoalSource, options: StrideOptions) {
  // Nothing moves or is printed until the goal has been accepted and saved.
  claim before Controller.perform(_, _) { Controller.aim returned _ }
  claim before io.write_stdout(_) { Controller.aim returned _ }
  claim if succeeds { Journal.arrive returned true }

  var control = Controller.open(folder, options.save_every) catch controller.NoSimulator(e) {
    // Starting a simulator wouldn't help a goal that's refused, so that's said first.
    _ = required_goal(vetting.for_watching(folder), source)
    fail e
  }

  goal = required_goal(control.journal, source)
  control.aim(goal)
  blockages = pilot.recover(edit control, options.stride)
  if blockages.is_empty() {
    pilot.travel(edit control, goal, options.stride)
    control.arrive()
  }

  conclude(control.journal, blockages)
}

fn forbid(edit journal: Journal, name: Str, words: [Text]) {
  claim changes_only_added_zones(old journal, journal)

  // An obstacle that's well described is kept out only by the arm itself, which may be in it.
  claim if description.parse_zone(name, words, (old journal).arm) returns described {
    if succeeds {
      journal.arm.zones == (old journal).arm.zones + [described]
    } else {
      any pose: List<Int> {
        is_within(pose, (old journal).ranges()) and is_within(pose, described.spans)
      }
    }
  }

  zone = description.parse_zone(name, words, journal.arm) catch description.Invalid(e) {
    fail Refusal { exit_code: bad_input, message: e.reason }
  }

  journal.forbid(zone) catch Occupied(e) {
    pose = report.pose_text(journal.arm, e.pose)
    fail Refusal {
      exit_code: not_safe,
      message: "refused: the arm may be in \"{name}\", at {pose}",
    }
  }
}

fn allow(edit journal: Journal, name: Str) {
  claim changes_only_added_zones(old journal, journal)

  if not journal.allow(name) {
    fail Refusal { exit_code: bad_input, message: "no added zone is named \"{name}\"" }
  }
}

fn run(command: Command) {
  match command {
    :init(folder, file) => rig.create(folder.path(), description.parse(io.read(file.path())))
    :simulate(folder, options) => simulator.run(folder.path(), options.on_loss)
    :move(folder, joint, offset, options) => move_joint(folder.path(), joint, offset, options)
    :status(folder) => io.write_stdout(report.status(vetting.for_watching(folder.path())))
    :plan(folder, words) =>
      print_plan(folder.path(), if words.is_empty() { :waiting } else { :given(words) })
    :recover(folder, options) => recover(folder.path(), options)
    :go(folder, words, options) => go(folder.path(), :given(words), options)
    :resume(folder, options) => go(folder.path(), :waiting, options)
    :forbid(folder, name, words) =>
      controller.amend(folder.path(), (edit saved) => forbid(edit saved, name.text(), words))
    :allow(folder, name) =>
      controller.amend(folder.path(), (edit saved) => allow(edit saved, name.text()))
    :truth(folder) => io.write_stdout(report.truth(rig.read_truth(folder.path())))
  }
}

pub fn main() -> u8 {
  command = cli.read<Command>("arm") catch e { return cli.report(e) }
  run(command) catch failure {
    (exit_code, message) = match failure {
      Refusal(e) => (e.exit_code, e.message)
      description.Invalid(e) => (bad_input, "invalid description: {e.reason}")
      goals.Invalid(e) => (bad_input, e.reason)
      sealed.Damaged(e) => (failed, "{e.file} is damaged")
      journal.Mismatch(_) => (failed, "the journal doesn't match the moves that the arm has made")
      register.LostZone(e) =>
        (failed, "the journal doesn't match the rig: it lacks the added zone \"{e.name}\"")
      store.InUse(e) => (failed, "another {e.side.name} is using this rig")
      notice.NoNotice(_) => (failed, "can't check the journal against the simulator: restart that")
      controller.NoSimulator(e) => (failed, "can't reach the simulator: {e.reason}")
      controller.Collided(_) => (failed, "the arm hit something that the journal didn't foresee")
      track.Contradiction(_) => (failed, "the simulator's report contradicts the journal")
      link.OutOfTurn(_) => (failed, "the simulator's report came out of turn")
      link.Lost(_) | link.Stranger(_) => (failed, "lost contact with the simulator")
      io.Error(e) => (failed, "{e.unquoted()}")
      error.Error(e) => (failed, e.operator_message())
    }

    io.print_error("arm: {message}")
    return exit_code
  }

  0
}
