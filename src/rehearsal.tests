// Shows that the events do happen, since a rehearsal in which nothing moved would keep every rule.
import ./helpers/samples { drill, move_by, rover, shoulder }
import ./motion { Motion }

// A move that reaches the arm, and gets this far.
fn started(move: Move, steps: Size) -> List<Event> {
  events: List<Event> = [:begin(move), :send]
  events + List.filled(steps, Event.step)
}

test "a kill during a move, and another during the search for the switch" {
  move = started(move_by(shoulder, 9), 2) + [:save_progress(1), :step, :restart]
  search = started(Move { joint: shoulder, motion: Motion.by(-4, stops_at_switch: true) }, 1)
  outcome = rehearse(rover(), move + search, shoulder)
  expect outcome.truth == Motor { switch: 0, position: 2, travel: 4 }
  expect outcome.range == Range { low: 0, high: 9 } and outcome.travel == 13
}

test "a move that's unsafe isn't made, and a safe one is" {
  (offset, position) = each((150, 0), (149, 149))
  outcome = rehearse(rover(), started(move_by(drill, offset), 150) + [:save_end], drill)
  expect outcome.truth.position == position and outcome.range == Range.at(position)
}

test "a copy is taken back only if it's from the last move" {
  (index, low) = each((0, 3), (1, 0))
  var history: List<Event> = [:keep_copy, :begin(move_by(shoulder, 3)), :keep_copy, :send]
  history += [:step, :step, :step, :save_end, :put_back(index)]
  expect rehearse(rover(), history, shoulder).range == Range { low, high: 3 }
}

test "a copy of the arm is taken back only if it has got as far as the saved progress" {
  (index, position) = each((0, 3), (1, 2))
  var history = started(move_by(shoulder, 9), 1)
  history += [:keep_arm, :step, :keep_arm, :step, :save_progress(2), :put_back_arm(index)]
  outcome = rehearse(rover(), history, shoulder)
  expect outcome.truth.position == position and outcome.range == Range { low: 2, high: 9 }
}

test "a finished move leaves no doubt, and a kill leaves only its unconfirmed steps" {
  course = List.filled(4, Event.step) + [:save_progress(3)] + List.filled(6, Event.step)
  stages = rehearse_move(rover(), [], move_by(shoulder, 10), course, shoulder)
  expect stages.killed.range == Range { low: 3, high: 10 } and stages.unconfirmed == 7
  expect stages.finished.range == Range.at(10) and stages.finished.travel == 10
}

test "a goal is reached only once the journal knows that the joint is there" {
  aim: List<Event> = [:aim([3, 0, 0])]
  history = aim + started(move_by(shoulder, 3), 3)
  expect rehearse_arrival(rover(), history + [:restart]) is none
  expect rehearse_arrival(rover(), history + [:arrive, :save_end])?.goal == [3, 0, 0]
  expect rehearse_arrival(rover(), history + [:save_end, :arrive]) is none
}

test "a zone stops a move if it was added first and is still there, and not one that has begun" {
  var spans = rover().joints.map(joint => joint.limits)
  spans[shoulder] = Range.at(2)
  forbid: List<Event> = [:forbid(Zone { name: "rock", spans })]
  move = started(move_by(shoulder, 3), 3)
  (history, position, added) = each(
    (forbid + move, 0, 1),
    (forbid + [:allow("rock")] + move, 3, 0),
    (move[..2] + forbid + move[2..], 3, 0),
    (move + [:save_end] + forbid, 3, 1),
    ([Event.keep_copy] + forbid + [:put_back(0)] + move, 0, 1),
    (forbid + [:keep_copy, :allow("rock"), :put_back(0)] + move, 0, 1),
    (forbid + [:keep_copy, :killed_allow("rock"), :put_back(0)] + move, 3, 0),
    ([Event.killed_forbid(Zone { name: "rock", spans }), :put_back(0)] + move, 3, 0),
  )

  standing = rehearse_zones(rover(), history)
  expect standing.pose[shoulder] == position and standing.journal.added_zones == added
}
