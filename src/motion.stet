// What a motor can be told to do, and where that may take a joint whose position is uncertain.
import json { Json }
import ./range { Range }

// The distance between the lowest position and the highest.
pub const max_steps = 2_000_000_000

pub type Steps = Int where 0 <= it <= max_steps

pub type Direction = down | up

// With `stops_at_switch`, the motor takes no step while the joint's switch is closed.
pub data Motion { direction: Direction, steps: Steps, stops_at_switch: Bool }

// A move gets its `id` as it's made, which tells it from any other that's just like it.
pub data Move is Json { joint: Size, motion: Motion, id: Int = 0 }

pub fn Motion.by(offset: Int, stops_at_switch: Bool = false) -> Motion {
  Motion { direction: if offset < 0 { :down } else { :up }, steps: offset.abs(), stops_at_switch }
}

pub fn Motion.offset(self) -> Int {
  if @direction is :up { @steps } else { -@steps }
}

pub fn Move.with_steps(self, steps: Steps) -> Move {
  Move { ..self, motion: Motion { ..@motion, steps } }
}

pub spec fn position_after(motion: Motion, start: Int, taken: Int) -> Int {
  if motion.direction is :up { start + taken } else { start - taken }
}

// Whether a joint that began this motion at `start` can have taken that many steps.
pub spec fn can_take(motion: Motion, switch: Int, start: Int, taken: Int) -> Bool {
  to_switch = if motion.direction is :up { switch - start } else { start - switch }
  0 <= taken <= motion.steps and not (motion.stops_at_switch and 0 <= to_switch < taken)
}

// Returns everywhere that a joint may be during this motion, if it starts anywhere in `from`.
pub fn Motion.sweep(self, from: Range, switch: Int) -> Range {
  claim every start: Int {
    every taken: Int {
      if from.has(start) and can_take(self, switch, start, taken) {
        result.low <= position_after(self, start, taken) <= result.high
      }
    }
  }

  // It's no wider than it has to be: a joint can be at each of its ends.
  claim match @direction {
    :up => result.low == from.low and can_take(self, switch, from.high, result.high - from.high)
    :down => result.high == from.high and can_take(self, switch, from.low, from.low - result.low)
  }

  match @direction {
    :up if @stops_at_switch and from.high <= switch => Range {
      ..from,
      high: min(from.high + @steps, switch),
    }
    :up => Range { ..from, high: from.high + @steps }
    :down if @stops_at_switch and from.low >= switch => Range {
      ..from,
      low: max(from.low - @steps, switch),
    }
    :down => Range { ..from, low: from.low - @steps }
  }
}

// Returns where a joint that started in `from` may be once it has taken every step of this motion.
// Returns none if the switch would have stopped it sooner, wherever it started.
pub fn Motion.destination(self, from: Range, switch: Int) -> Range? {
  claim every start: Int {
    if from.has(start) and can_take(self, switch, start, @steps) {
      result is some(range) and range.low <= position_after(self, start, @steps) <= range.high
    }
  }

  // It's no wider than it has to be: a joint can be at each of its ends.
  claim if result is some(range) {
    every end in [range.low, range.high] {
      start = position_after(self, end, -@steps)
      from.low <= start <= from.high and can_take(self, switch, start, @steps)
    }
  }

  // If the switch would have stopped a joint at the trailing end, this one started beyond it.
  swept = @sweep(from, switch)
  (low, high) = match @direction {
    :up if @stops_at_switch and from.low <= switch < from.low + @steps =>
      (switch + 1 + @steps, swept.high)
    :up => (from.low + @steps, swept.high)
    :down if @stops_at_switch and from.high - @steps < switch <= from.high =>
      (swept.low, switch - 1 - @steps)
    :down => (swept.low, from.high - @steps)
  }

  if low <= high { Range { low, high } } else { none }
}
