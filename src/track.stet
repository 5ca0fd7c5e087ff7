// All that the controller knows about one joint.
//
// A track is right whether its last motion is still running or was cut short, so nothing has to be
// repaired after a kill.
import json { Json }
import ./motion { Motion, Steps }
import ./range { Position, Range }

// A motion that was intended, and the steps that the joint is known to have taken of it.
pub data Intent { motion: Motion, confirmed: Steps } where confirmed <= motion.steps

// The arm has reported something that can't be true, given what's already known.
pub data Contradiction {}

pub type Track {
  pub readonly switch: Position,
  pub readonly confirmed_range: Range,  // Where the joint was at its last confirmed step.
  pub readonly confirmed_travel: Int,   // Its lifetime travel was no more than this by then.
  pub readonly unfinished: Intent?,
}

pub Track is Json

pub fn Intent.rest(self) -> Motion { Motion { ..@motion, steps: @motion.steps - @confirmed } }

// A new joint, which is on its switch.
pub fn Track.new(switch: Position) -> Track {
  Track { switch, confirmed_range: Range.at(switch), confirmed_travel: 0, unfinished: none }
}

// The position is in the confirmed range, or the rest of the motion could lead there from it.
pub spec fn Track.may_be_at(self, position: Int) -> Bool {
  (low, high) = (@confirmed_range.low, @confirmed_range.high)
  intent = @unfinished else return low <= position <= high
  (left, stops) = (intent.motion.steps - intent.confirmed, intent.motion.stops_at_switch)
  match intent.motion.direction {
    :up => low <= position <= high + left and not (stops and high <= @switch < position)
    :down => low - left <= position <= high and not (stops and position < @switch <= low)
  }
}

// Where the joint might be.
pub fn Track.range(self) -> Range {
  claim every position: Int { result.has(position) == @may_be_at(position) }

  intent = @unfinished else return @confirmed_range
  intent.rest().sweep(@confirmed_range, @switch)
}

// Lifetime travel, in which every step that may have been taken is counted.
pub fn Track.travel(self) -> Int {
  intent = @unfinished else return @confirmed_travel
  @confirmed_travel + intent.rest().steps
}

// Records a motion that's about to be sent. Any earlier one has to have stopped.
pub fn Track.begin(edit self, motion: Motion) {
  self = Track {
    switch: @switch,
    confirmed_range: @range(),
    confirmed_travel: @travel(),
    unfinished: Intent { motion, confirmed: 0 },
  }
}

// Records that the joint has taken at least this many steps of its motion.
pub fn Track.confirm(edit self, taken: Steps) {
  claim if fails { self == old self }

  intent = @unfinished else fail Contradiction {}
  if not (intent.confirmed <= taken <= intent.motion.steps) { fail Contradiction {} }

  gained = Motion { ..intent.motion, steps: taken - intent.confirmed }
  @confirmed_range = gained.destination(@confirmed_range, @switch) else fail Contradiction {}
  @confirmed_travel += gained.steps
  @unfinished = Intent { ..intent, confirmed: taken }
}

// Records that the joint has stopped, after exactly this many steps of its motion.
pub fn Track.finish(edit self, taken: Steps, is_on_switch: Bool) {
  claim if fails { self == old self }
  claim if succeeds and is_on_switch { @range() == Range.at(@switch) }

  var stopped = copy self
  stopped.confirm(taken)
  if is_on_switch {
    if not stopped.confirmed_range.has(@switch) { fail Contradiction {} }
    stopped.confirmed_range = Range.at(@switch)
  } else if stopped.confirmed_range == Range.at(@switch) {
    fail Contradiction {}
  }

  self = Track { ..stopped, unfinished: none }
}
