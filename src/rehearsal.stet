// The proof that a joint's track stays true through any history of moves and kills. The program
// doesn't call this module. It drives the real Track and the real Motor in every possible order.
import ./mechanism { Motor }
import ./motion { Motion, Steps, can_take, position_after }
import ./range { Position, Range }
import ./track { Track }

// A kill isn't an event. It's the absence of the events that would have come next, so any list of
// these is a history: a motor may stop anywhere, and any of the saves after a `begin` may be lost.
pub type Event =
  | begin(Motion)         // An intent is saved, and from then on the motor runs only this motion.
  | step                  // The motor takes a step, if it has any left.
  | save_progress(Steps)  // A report of the steps so far is saved, however old it is.
  | save_end              // The motor has stopped, and its last report is saved.

// `running` is the motion that the motor was last given, of which it has `taken` some steps.
type Rehearsal { track: Track, motor: Motor, running: Motion?, taken: Steps }
  claim @track.switch == @motor.switch
  claim @running == @track.unfinished?.motion
  claim accounts_for(@track, @motor, @taken)

// The motor is where its unconfirmed steps would take it from the confirmed range.
spec fn accounts_for(track: Track, motor: Motor, taken: Int) -> Bool {
  intent = track.unfinished
    else return track.confirmed_range.has(motor.position) and motor.travel <= track.confirmed_travel

  unconfirmed = taken - intent.confirmed
  start = position_after(intent.motion, motor.position, -unconfirmed)
  track.confirmed_range.low <= start <= track.confirmed_range.high
    and can_take(intent.rest(), track.switch, start, unconfirmed)
    and motor.travel - unconfirmed <= track.confirmed_travel
}

fn Rehearsal.apply(edit self, event: Event) {
  // A true report is never taken for a contradiction.
  claim succeeds

  match event {
    :begin(motion) => {
      @track.begin(motion)
      (@running, @taken) = (motion, 0)
    }
    :step => if @running is some(motion) and not @motor.has_finished(motion, @taken) {
      @motor.step(motion.direction)
      @taken += 1
    }
    :save_progress(reported) => {
      if @track.unfinished is some(intent) and intent.confirmed <= reported <= @taken {
        @track.confirm(reported)
      }
    }
    :save_end => if @running is not none {
      @track.finish(@taken, @motor.is_on_switch())
      @running = none
    }
  }
}

// What's reported of a joint, beside the joint as it truly is.
pub data Outcome { range: Range, travel: Int, truth: Motor }

pub fn rehearse(switch: Position, history: [Event]) -> Outcome {
  // The joint is inside its reported range.
  claim succeeds and result.range.low <= result.truth.position <= result.range.high

  // Its recorded travel is no less than its real travel.
  claim succeeds and result.travel >= result.truth.travel

  var rehearsal = Rehearsal {
    track: Track.new(switch),
    motor: Motor.new(switch),
    running: none,
    taken: 0,
  }

  for event in history { rehearsal.apply(event) }

  Outcome {
    range: rehearsal.track.range(),
    travel: rehearsal.track.travel(),
    truth: rehearsal.motor,
  }
}

test "a kill during a move, and another during the search for the switch" {
  move: List<Event> = [:begin(Motion.by(9)), :step, :step, :save_progress(1), :step]
  search: List<Event> = [:begin(Motion.by(-4, stops_at_switch: true)), :step]
  outcome = rehearse(0, move + search)
  expect outcome.truth == Motor { switch: 0, position: 2, travel: 4 }
  expect outcome.range == Range { low: 0, high: 9 } and outcome.travel == 13
}
