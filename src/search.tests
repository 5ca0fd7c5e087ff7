import ./samples { drill, elbow, rover, shoulder }

fn leg(joint: Size, offset: Int) -> Leg { Leg { joint, offset } }

// The shoulder is out beyond the wheel, with the elbow up and the drill out.
fn drilling(width: Int) -> List<Range> {
  [Range { low: 1100, high: 1100 + width }, Range.at(400), Range.at(200)]
}

test "a clear way is one leg, to the nearest goal" {
  problem = Problem { arm: rover(), ranges: drilling(50), joint: shoulder, goals: [300, -90] }
  expect problem.solve() == :found([leg(shoulder, -90)])
}

test "other joints move aside by as little as they can" {
  problem = Problem { arm: rover(), ranges: drilling(398), joint: shoulder, goals: [-1100] }
  expect problem.solve()
    == :found([leg(drill, -51), leg(shoulder, -599), leg(elbow, -201), leg(shoulder, -501)])
}

test "a range that's one step too wide to wait between the mast and the wheel is enclosed" {
  problem = Problem { arm: rover(), ranges: drilling(399), joint: shoulder, goals: [-1100] }
  expect problem.solve() is :enclosed(enclosure) and problem.needed_zones(enclosure) == [1, 2]
}

test "a goal beyond a hard stop takes no zone to close it off" {
  problem = Problem { arm: rover(), ranges: drilling(50), joint: shoulder, goals: [651] }
  expect problem.solve() is :enclosed(enclosure) and enclosure.zones == []
}

// Twenty posts along the shoulder's travel, which the elbow has to pass above and below in turn.
fn slalom() -> Arm {
  zones = List.filled_by(20, index => {
    side = if index % 2 == 0 {
      Range { low: -600, high: 100 }
    } else {
      Range { low: 50, high: 900 }
    }

    arm.Zone {
      name: "post",
      spans: [Range.at(80 * (index + 1)), side, Range { low: 0, high: 400 }],
    }
  })

  Arm { ..rover(), zones }
}

test "among many zones, a way is still found exactly when there is one" {
  width = each(78, 79)
  ranges = [Range { low: 1700, high: 1700 + width }, Range.at(0), Range.at(0)]
  problem = Problem { arm: slalom(), ranges, joint: shoulder, goals: [-1700] }
  match problem.solve_among(List.filled_by(20, index => Size(index))) {
    :found(legs) => {
      expect width == 78 and problem.first_zone_hit(legs) is none
      expect legs.filter(each => each.joint == shoulder).sum(each => each.offset) == -1700
    }
    :enclosed(_) => expect width == 79
  }
}
