import ./helpers/samples { drill, elbow, move_by, rover, shoulder }
import ./motion { Motion }

// The shoulder was on its way to 800, and had got at least this far.
fn interrupted_after(steps: Steps) -> Journal {
  var journal = Journal.new(rover())
  journal.begin(move_by(shoulder, 800))
  journal.confirm(shoulder, steps)
  journal
}

test "the drill stays in while the shoulder might still be over the deck" {
  var journal = interrupted_after(700)
  expect journal.begin(move_by(drill, 150)) fails e
    and e.hazard == Hazard { obstacle: :zone(0), pose: [700, 0, 150] }
  expect journal == interrupted_after(700)

  journal.confirm(shoulder, 701)
  expect journal.begin(move_by(drill, 150)) succeeds
}

test "a move is refused for a zone on its way, though both of its ends are safe" {
  var journal = Journal.new(rover())
  expect journal.begin(move_by(shoulder, 1800)) fails e and e.hazard.obstacle == :zone(2)
}

test "only a move that stops at the switch may head for the hard stop behind it" {
  var journal = interrupted_after(100)
  expect journal.begin(move_by(shoulder, -101)) fails e
    and e.hazard.obstacle == :hard_stop(shoulder)
  journal.begin(Move { joint: shoulder, motion: Motion.by(-900, stops_at_switch: true) })
  expect journal.ranges()[shoulder] == Range { low: 0, high: 800 }
}

test "an interrupted joint keeps its range while another moves" {
  var journal = interrupted_after(100)
  journal.begin(move_by(elbow, 50))
  journal.finish(elbow, 50, is_on_switch: false)
  expect journal.ranges() == [Range { low: 100, high: 800 }, Range.at(50), Range.at(0)]
}

fn shoulder_zone(name: Str, low: Int, high: Int) -> Zone {
  var spans = rover().joints.map(joint => joint.limits)
  spans[shoulder] = Range { low, high }
  Zone { name, spans }
}

test "a zone can't be added where an unfinished move may have got to, or may yet" {
  var journal = interrupted_after(100)
  expect journal.forbid(shoulder_zone("rock", 0, 100)) fails Occupied { pose: [100, 0, 0] }
  expect journal.forbid(shoulder_zone("rock", 800, 850)) fails Occupied { pose: [800, 0, 0] }
  expect journal == interrupted_after(100)

  journal.forbid(shoulder_zone("rock", 801, 850))
  expect journal.begin(move_by(shoulder, 1)) fails e and e.hazard.obstacle == :zone(3)
}

test "only an added zone can be taken away, and the others keep their order" {
  var journal = Journal.new(rover())
  for name in ["a", "b", "c"] { journal.forbid(shoulder_zone(name, 5, 9)) }
  expect not journal.allow("forearm against the wheel")
  expect journal.allow("a") and not journal.allow("a")
  expect journal.arm.zones[3..].map(zone => zone.name) == ["b", "c"]
  expect journal.allow("c") and journal.allow("b") and journal == Journal.new(rover())
}
