import ./helpers/samples { drill, elbow, move_by, rover, shoulder, span }

fn seek(joint: Size, offset: Int) -> Move {
  Move { joint, motion: Motion.by(offset, stops_at_switch: true) }
}

test "joints that are known stay where they are" {
  known: List<Range> = [span(800, 800), span(5, 5), span(0, 0)]
  expect plan(rover(), known) == Plan { stages: [], blockages: [], ending: known }
}

test "the drill comes home before the shoulder swings it over the deck" {
  expect plan(rover(), [span(750, 850), span(0, 0), span(200, 300)]).stages == [
    Stage { joint: drill, moves: [seek(drill, -300)] },
    Stage { joint: shoulder, moves: [seek(shoulder, -850)] },
  ]
}

test "a known joint moves aside for an uncertain one" {
  expect plan(rover(), [span(750, 850), span(0, 0), span(200, 200)]).stages
    == [Stage { joint: shoulder, moves: [move_by(drill, -51), seek(shoulder, -850)] }]
}

test "a joint that may be on either side of its switch searches one way, and then the other" {
  expect plan(rover(), [span(0, 0), span(-50, 700), span(0, 0)]).stages
    == [Stage { joint: elbow, moves: [seek(elbow, 50), seek(elbow, -750)] }]
}

test "a joint with no room to search either way is blocked by its hard stops" {
  [blockage] = plan(rover(), [span(0, 0), span(-400, 800), span(0, 0)]).blockages else panic("one")
  expect blockage.range == span(-300, 900)  // This is where it is once it has looked both ways.
  expect blockage.zones == []
  expect blockage.straight.map(((motion, hazard)) => (motion, hazard.obstacle))
    == [(Motion.by(-900), :hard_stop(elbow)), (Motion.by(300), :hard_stop(elbow))]
}

test "a joint with no room to search either way still looks as far as it safely can" {
  expect plan(rover(), [span(0, 0), span(-400, 800), span(0, 0)]).stages
    == [Stage { joint: elbow, moves: [seek(elbow, -200), seek(elbow, 300)], is_sure: false }]
}
