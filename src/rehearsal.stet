// The proof that the journal stays true through any history of moves and kills. The program doesn't
// call this module. It drives the real Journal and the real Mechanism in every possible order.
import ./arm { Arm, Zone, is_allowed, is_within, starts_clear }
import ./journal { Journal, Mismatch, Occupied, Unsafe }
import ./mechanism { Mechanism, Motor }
import ./motion { Move, Steps, can_take, position_after }
import ./range { Range }
import ./register { LostZone, Register }
import ./track { Track }

// Any list of these is a history. A kill during a move needs no event, since it's the absence of
// the events that would have come next: a motor may stop anywhere, and any of the saves after a
// `begin` may be lost. A change of zones is one event with several saves, so a killed one has an
// event of its own. An event that couldn't come at its place in the list is passed over.
pub type Event =
  | begin(Move)           // The journal is asked for a move, and saves it unless it's unsafe.
  | send                  // That move reaches the arm.
  | step                  // The motor takes a step, if it has any left.
  | save_progress(Steps)  // A report of the steps so far is saved, however old it is.
  | save_end              // The motor has stopped, and its last report is saved.
  | restart               // The arm is still, and greets a new controller.
  | keep_copy             // Someone copies the journal.
  | put_back(Size)        // The same as `restart`, but with one of those copies for a journal.
  | keep_arm              // Someone copies the arm's file.
  | put_back_arm(Size)    // The same as `restart`, but with one of those copies for an arm.
  | aim(List<Int>)        // A goal is saved.
  | arrive                // The goal is cleared, if the journal says that it's reached.
  | forbid(Zone)          // A zone is added, unless it's refused. The arm may still be moving.
  | allow(Text)           // An added zone is taken away.
  // A `forbid` is killed once it has saved its journal, which is then one more copy.
  | killed_forbid(Zone)
  // An `allow` is killed once it has made its first save of the register.
  | killed_allow(Text)

// A move that the arm has received, and the steps that it has taken of it.
data Run { move: Move, taken: Steps }

type Rehearsal {
  journal: Journal,
  mechanism: Mechanism,
  run: Run?,
  register: Register = Register {},
  copies: List<Journal> = [],
  arms: List<Mechanism> = [],
  obstacles: List<Zone> = [],  // What `forbid` has added, and `allow` hasn't taken away.
}
  claim @mechanism.collisions == 0
  claim every zone in @obstacles { @register.zones.has(zone) and @journal.added().has(zone) }
  claim is_clear(@journal)
  claim is_true_of(@journal, @mechanism, @run)
  claim every kept in @copies {
    is_clear(kept) and is_true_or_refused(kept, @mechanism, @run)
  }
  claim every earlier in @arms {
    is_behind(earlier, @mechanism, @run) and is_covered_or_refused(@journal, earlier)
  }
  claim every kept in @copies {
    every earlier in @arms { is_covered_or_refused(kept, earlier) }
  }

// Every pose that the journal thinks possible is allowed.
spec fn is_clear(journal: Journal) -> Bool {
  every pose: List<Int> {
    if may_be_in(journal, pose) { is_allowed(journal.arm, pose) }
  }
}

spec fn may_be_in(journal: Journal, pose: [Int]) -> Bool {
  pose.size == journal.tracks.size
    and every joint, track in journal.tracks { track.may_be_at(pose[joint]) }
}

// The journal is right about every motor, and will stay right as its last move is made.
spec fn is_true_of(journal: Journal, mechanism: Mechanism, run: Run?) -> Bool {
  has_arrived = journal.in_doubt is none or journal.tally != mechanism.tally
  journal.extends(mechanism.arm)
    and journal.recognizes(mechanism.tally, mechanism.last_taken)
    and every joint, track in journal.tracks { covers(track, mechanism.motors[joint]) }
    and match run {
      some(it) => has_arrived
        and mechanism.tally.last == it.move
        and mechanism.last_taken == it.taken
        and follows(journal, mechanism, it.move, it.taken)
      none =>
        has_arrived or (journal.in_doubt is some(move) and follows(journal, mechanism, move, 0))
    }
}

// The arm's count only grows, so a copy that's refused now will always be.
spec fn is_true_or_refused(kept: Journal, mechanism: Mechanism, run: Run?) -> Bool {
  if kept.recognizes(mechanism.tally, mechanism.last_taken) {
    is_true_of(kept, mechanism, run)
  } else {
    kept.tally.count < mechanism.tally.count
  }
}

// The copy is from an earlier move, or from this one with some of its steps yet to come.
spec fn is_behind(earlier: Mechanism, now: Mechanism, run: Run?) -> Bool {
  if earlier.arm != now.arm or earlier.collisions != 0 { return false }
  if earlier.tally.count != now.tally.count { return earlier.tally.count < now.tally.count }
  Run { move, taken } = run else return true
  to_come = taken - earlier.last_taken
  to_come >= 0 and every joint, motor in earlier.motors {
    steps = if joint == move.joint { to_come } else { 0 }
    now.motors[joint].switch == motor.switch
      and now.motors[joint].position == position_after(move.motion, motor.position, steps)
      and now.motors[joint].travel == motor.travel + steps
  }
}

spec fn is_covered_or_refused(journal: Journal, earlier: Mechanism) -> Bool {
  if journal.recognizes(earlier.tally, earlier.last_taken) {
    journal.extends(earlier.arm)
      and every joint, track in journal.tracks { covers(track, earlier.motors[joint]) }
  }
}

spec fn covers(track: Track, motor: Motor) -> Bool {
  left = if track.unfinished is some(intent) { intent.motion.steps - intent.confirmed } else { 0 }
  track.switch == motor.switch
    and track.may_be_at(motor.position)
    and motor.travel <= track.confirmed_travel + left
}

// The motor is where its unconfirmed steps of the move would take it from the confirmed range.
spec fn follows(journal: Journal, mechanism: Mechanism, move: Move, taken: Int) -> Bool {
  track = journal.tracks.get(move.joint) else return false
  motor = mechanism.motors.get(move.joint) else return false
  intent = track.unfinished else return false
  unconfirmed = taken - intent.confirmed
  start = position_after(intent.motion, motor.position, -unconfirmed)
  intent.motion == move.motion
    and track.confirmed_range.low <= start <= track.confirmed_range.high
    and can_take(intent.rest(), track.switch, start, unconfirmed)
    and motor.travel - unconfirmed <= track.confirmed_travel
}

fn Rehearsal.begin(edit self, move: Move) {
  if @run is not none or @journal.in_doubt is not none or move.joint >= @journal.tracks.size {
    return
  }

  @journal.begin(move) catch Unsafe(_) {}
}

fn Rehearsal.send(edit self) {
  move = @journal.in_doubt else return
  if @mechanism.tally != @journal.tally { return }
  @mechanism.receive(move)
  @run = Run { move, taken: 0 }
}

fn Rehearsal.step(edit self) {
  Run { move, taken } = @run else return
  if @mechanism.motors[move.joint].has_finished(move.motion, taken) { return }
  prove may_be_in(@journal, @mechanism.pose_after(move, 0))
  prove may_be_in(@journal, @mechanism.pose_after(move, 1))
  _ = @mechanism.step(move)
  @run = Run { move, taken: taken + 1 }
}

fn Rehearsal.save_progress(edit self, reported: Steps) {
  claim succeeds

  run = @run else return
  intent = @journal.tracks[run.move.joint].unfinished else return
  if intent.confirmed <= reported <= run.taken { @journal.confirm(run.move.joint, reported) }
}

fn Rehearsal.save_end(edit self) {
  claim succeeds

  Run { move, taken } = @run else return
  @journal.finish(move.joint, taken, @mechanism.motors[move.joint].is_on_switch())
  @run = none
}

fn Rehearsal.restart(edit self) {
  claim succeeds

  @run = none
  @journal.check_moves(@mechanism.tally, @mechanism.last_taken)
  @journal.settle_doubt(@mechanism.tally)
}

// A copy that's refused moves nothing, so the history goes on only if another takes its place.
fn Rehearsal.put_back(edit self, index: Size) {
  var kept = @copies.get(index) else return
  @run = none
  kept.check_moves(@mechanism.tally, @mechanism.last_taken) catch Mismatch(_) { return }
  kept.settle_doubt(@mechanism.tally)
  counted = @register.without_withheld(kept)
  @register.check_zones(counted) catch LostZone(_) { return }
  @journal = counted
}

// The other copies may be from a way that the arm now won't go. Only the random ids of moves tell
// those apart, so this proof goes on without them.
fn Rehearsal.put_back_arm(edit self, index: Size) {
  earlier = @arms.get(index) else return
  var journal = copy @journal
  journal.check_moves(earlier.tally, earlier.last_taken) catch Mismatch(_) { return }
  journal.settle_doubt(earlier.tally)
  self = Rehearsal {
    journal,
    mechanism: copy earlier,
    run: none,
    register: @register,
    obstacles: @obstacles,
  }
}

fn Rehearsal.aim(edit self, goal: [Int]) {
  if goal.size == @journal.tracks.size { @journal.aim(goal) }
}

fn Rehearsal.arrive(edit self) -> Bool { @journal.arrive() }

fn Rehearsal.forbid(edit self, zone: Zone, is_killed: Bool) {
  if zone.spans.size != @journal.tracks.size { return }
  var after = copy @journal
  after.forbid(zone) catch Occupied(_) { return }
  if is_killed {
    @register = @register.during(@journal, after)
    @copies.push(after)
  } else {
    (@register, @journal) = (Register.of(after), after)
    @obstacles.push(zone)
  }
}

fn Rehearsal.allow(edit self, name: Str, is_killed: Bool) {
  var after = copy @journal
  if not after.allow(name) { return }
  @register = if is_killed { @register.during(@journal, after) } else { Register.of(after) }
  @journal = after
  @obstacles.retain(zone => zone.name != name)
}

fn Rehearsal.apply(edit self, event: Event) {
  match event {
    :begin(move) => @begin(move)
    :send => @send()
    :step => @step()
    :save_progress(reported) => @save_progress(reported)
    :save_end => @save_end()
    :restart => @restart()
    :keep_copy => @copies.push(@journal)
    :put_back(index) => @put_back(index)
    :keep_arm => @arms.push(@mechanism)
    :put_back_arm(index) => @put_back_arm(index)
    :aim(goal) => @aim(goal)
    :arrive => _ = @arrive()
    :forbid(zone) => @forbid(zone, is_killed: false)
    :allow(name) => @allow(name, is_killed: false)
    :killed_forbid(zone) => @forbid(zone, is_killed: true)
    :killed_allow(name) => @allow(name, is_killed: true)
  }
}

fn Rehearsal.after(arm: Arm, history: [Event]) -> Rehearsal {
  proved require starts_clear(arm)
  claim succeeds and result.mechanism.arm == arm and result.journal.extends(arm)

  var rehearsal = Rehearsal { journal: Journal.new(arm), mechanism: Mechanism.new(arm), run: none }
  for event in history { rehearsal.apply(event) }

  rehearsal
}

// What's reported of one joint, beside the joint as it truly is.
pub data Outcome { range: Range, travel: Int, truth: Motor, collisions: Int }

fn Rehearsal.outcome(self, joint: Size) -> Outcome {
  Outcome {
    range: @journal.ranges()[joint],
    travel: @journal.tracks[joint].travel(),
    truth: @mechanism.motors[joint],
    collisions: @mechanism.collisions,
  }
}

pub fn rehearse(arm: Arm, history: [Event], joint: Size) -> Outcome {
  proved require starts_clear(arm)
  require joint < arm.joints.size

  // A true report is never taken for a contradiction, nor the latest journal for an old one.
  claim succeeds

  // The joint is inside its reported range.
  claim succeeds and result.range.low <= result.truth.position <= result.range.high

  // Its recorded travel is no less than its real travel.
  claim succeeds and result.travel >= result.truth.travel

  // No joint has hit anything.
  claim succeeds and result.collisions == 0

  Rehearsal.after(arm, history).outcome(joint)
}

// The journal with whatever zones it has by then, and the joints and obstacles as they truly are.
pub data Standing { journal: Journal, pose: List<Int>, obstacles: List<Zone> }

pub fn rehearse_zones(arm: Arm, history: [Event]) -> Standing {
  proved require starts_clear(arm)

  // The description's zones are all there, just as they were.
  claim succeeds and result.journal.extends(arm)

  // The arm is in no zone. The simulator doesn't know of the added ones, so it can't count those.
  claim succeeds and is_allowed(result.journal.arm, result.pose)

  // Nor is it in any obstacle, whichever journals have been put back.
  claim succeeds and every zone in result.obstacles { not is_within(result.pose, zone.spans) }

  rehearsal = Rehearsal.after(arm, history)
  pose = rehearsal.mechanism.motors.map(motor => motor.position)
  Standing { journal: rehearsal.journal, pose, obstacles: rehearsal.obstacles }
}

// The goal that was waiting, and the joints as they truly are when it's taken to be reached.
pub data Arrival { goal: List<Int>, motors: List<Motor> }

pub fn rehearse_arrival(arm: Arm, history: [Event]) -> Arrival? {
  proved require starts_clear(arm)

  // No goal is taken to be reached unless every joint is truly there.
  claim succeeds
    and if result is some(arrival) {
      arrival.goal.size == arrival.motors.size
        and every joint, motor in arrival.motors { motor.position == arrival.goal[joint] }
    }

  var rehearsal = Rehearsal.after(arm, history)
  goal = copy try rehearsal.journal.goal
  if not rehearsal.arrive() { return none }
  Arrival { goal, motors: rehearsal.mechanism.motors }
}

// One joint before a move, after a kill that comes just before its end is saved, and after its end.
// `unconfirmed` is the steps of that joint's that the kill would have left in doubt.
pub data Stages { before: Outcome, killed: Outcome, unconfirmed: Int, finished: Outcome }

spec fn width(range: Range) -> Int { range.high - range.low }

spec fn Outcome.excess_travel(self) -> Int { @travel - @truth.travel }

// If the joint is moving, its confirmed range is no wider than it was, and its confirmed travel has
// grown by its confirmed steps. Otherwise nothing about it has changed.
spec fn has_carried_on(was: Rehearsal, now: Rehearsal, joint: Size) -> Bool {
  if now.journal.arm != was.journal.arm or now.run?.move != was.run?.move { return false }
  if joint >= was.journal.tracks.size { return false }
  (track, motor) = (was.journal.tracks[joint], was.mechanism.motors[joint])
  (later, moved) = (now.journal.tracks[joint], now.mechanism.motors[joint])
  if was.run?.move.joint != joint { return later == track and moved == motor }

  steps = (now.run?.taken else 0) - (was.run?.taken else 0)
  confirmed = (later.unfinished?.confirmed else 0) - (track.unfinished?.confirmed else 0)
  width(later.confirmed_range) <= width(track.confirmed_range)
    and later.confirmed_travel == track.confirmed_travel + confirmed
    and moved.travel == motor.travel + steps
}

fn Rehearsal.carry_on(edit self, course: [Event], joint: Size) {
  require joint < @journal.tracks.size
  claim succeeds and has_carried_on(old self, self, joint)

  for event in course {
    invariant has_carried_on(old self, self, joint)

    match event {
      :step => @step()
      :save_progress(reported) => @save_progress(reported)
      else => {}
    }
  }
}

// Makes one more move after any history, with any steps and saves of progress in `course`.
pub fn rehearse_move(
  arm: Arm,
  history: [Event],
  move: Move,
  course: [Event],
  joint: Size,
) -> Stages {
  proved require starts_clear(arm)
  require joint < arm.joints.size

  // A finished move widens no range, and so keeps a known joint exact.
  claim succeeds and width(result.finished.range) <= width(result.before.range)
  claim succeeds
    and if result.before.range.is_exact() {
      result.finished.range == Range.at(result.finished.truth.position)
    }

  // It adds exactly as much to the recorded travel as to the real travel.
  claim succeeds and result.finished.excess_travel() == result.before.excess_travel()

  // An unfinished one costs no more than its unconfirmed steps, in range or in travel.
  claim succeeds and width(result.killed.range) <= width(result.before.range) + result.unconfirmed
  claim succeeds
    and result.killed.excess_travel() <= result.before.excess_travel() + result.unconfirmed

  var rehearsal = Rehearsal.after(arm, history)
  rehearsal.restart()
  before = rehearsal.outcome(joint)
  rehearsal.begin(move)
  rehearsal.send()
  rehearsal.carry_on(course, joint)
  killed = rehearsal.outcome(joint)
  var unconfirmed = 0
  if rehearsal.run?.move.joint == joint
      and rehearsal.journal.tracks[joint].unfinished is some(intent) {
    unconfirmed = intent.rest().steps
  }

  rehearsal.save_end()
  Stages { before, killed, unconfirmed, finished: rehearsal.outcome(joint) }
}
