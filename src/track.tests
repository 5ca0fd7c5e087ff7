// A joint that was told to move 100 steps from its switch, and is known to have taken 30.
fn interrupted() -> Track {
  var track = Track.new(0)
  track.begin(Motion.by(100))
  track.confirm(30)
  track
}

fn Track.summary(self) -> (Int, Int, Int) { (@range().low, @range().high, @travel()) }

test "an interrupted motion leaves a range from its progress to its end, and counts in full" {
  expect interrupted().summary() == (30, 100, 100)
}

test "a finished motion leaves an exact position" {
  var track = interrupted()
  track.finish(100, is_on_switch: false)
  expect track.summary() == (100, 100, 100)
}

test "a later motion carries the range along, and widens it only while it's unfinished" {
  var track = interrupted()
  track.begin(Motion.by(-20))
  expect track.summary() == (10, 100, 120)
  track.confirm(5)
  expect track.summary() == (10, 95, 120)
  track.finish(20, is_on_switch: false)
  expect track.summary() == (10, 80, 120)
}

test "the switch bounds a search for it, and then gives an exact position" {
  var track = interrupted()
  track.begin(Motion.by(-100, stops_at_switch: true))
  expect track.summary() == (0, 100, 200)
  track.finish(42, is_on_switch: true)
  expect track.summary() == (0, 0, 142)
}

test "reports that can't be true are refused" {
  var track = interrupted()
  expect track.confirm(29) fails Contradiction {}
  expect track.confirm(101) fails Contradiction {}
  expect track.finish(100, is_on_switch: true) fails Contradiction {}

  track.begin(Motion.by(-200, stops_at_switch: true))
  expect track.confirm(101) fails Contradiction {}
  expect track.finish(29, is_on_switch: true) fails Contradiction {}
  expect track.finish(100, is_on_switch: false) fails Contradiction {}

  track.finish(30, is_on_switch: true)
  expect track.confirm(30) fails Contradiction {}
}
