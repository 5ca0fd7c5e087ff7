import ./samples { drill, elbow, rover, shoulder }

fn leg(joint: Size, offset: Int) -> Leg { Leg { joint, offset } }

// The shoulder is out beyond the wheel, with the elbow up and the drill out.
fn drilling(width: Int) -> List<Range> {
  [Range { low: 1100, high: 1100 + width }, Range.at(400), Range.at(200)]
}

test "a clear way is one leg, to the nearest goal" {
  problem = Problem { arm: rover(), ranges: drilling(50), joint: shoulder, goals: [300, -90] }
  expect problem.solve() == :found([leg(shoulder, -90)])
}

test "other joints move aside by as little as they can" {
  problem = Problem { arm: rover(), ranges: drilling(398), joint: shoulder, goals: [-1100] }
  expect problem.solve()
    == :found([leg(drill, -51), leg(shoulder, -599), leg(elbow, -201), leg(shoulder, -501)])
}

test "a range that's one step too wide to wait between the mast and the wheel is enclosed" {
  problem = Problem { arm: rover(), ranges: drilling(399), joint: shoulder, goals: [-1100] }
  expect problem.solve() is :enclosed(enclosure) and problem.needed_zones(enclosure) == [1, 2]
}

test "a goal beyond a hard stop takes no zone to close it off" {
  problem = Problem { arm: rover(), ranges: drilling(50), joint: shoulder, goals: [651] }
  expect problem.solve() is :enclosed(enclosure) and enclosure.zones == []
}
