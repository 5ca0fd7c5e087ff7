import ./arm { Arm, Joint, Zone }
import ./helpers/random_trips { random_sample }
import ./helpers/samples { drill, elbow, leg, rover, shoulder, span }
import ./models/routes { Sample }

fn plain_joints(count: Size) -> List<Joint> {
  List.filled_by(count, index => Joint {
    name: "j{index}",
    limits: span(-9, 9),
    switch: 0,
    speed: 1,
  })
}

test "the earlier joint goes first, and as far as it can" {
  expect choose(Trip { arm: rover(), start: [0, 0, 0], goal: [1400, 400, 200] })
    == [leg(shoulder, 899), leg(elbow, 400), leg(shoulder, 501), leg(drill, 200)]
}

test "a joint goes around by the shorter side, and upward if they're equal" {
  (low, aside) = each((-1, -2), (-2, 3), (-3, 3))
  arm = Arm {
    joints: plain_joints(2),
    zones: [Zone { name: "post", spans: [span(4, 5), span(low, 2)] }],
  }

  expect choose(Trip { arm, start: [0, 0], goal: [9, 0] })
    == [leg(1, aside), leg(0, 9), leg(1, -aside)]
}

test "forty joints that no zone ties together don't slow a detour" {
  joints = plain_joints(42)
  spans = List.filled(40, span(-9, 9)) + [span(4, 5), span(-2, 2)]
  arm = Arm { joints, zones: [Zone { name: "post", spans }] }
  expect choose(Trip { arm, start: List.filled(42, 0), goal: List.filled(41, 9) + [0] })
    == List.filled_by(40, joint => leg(joint, 9)) + [leg(41, 3), leg(40, 9), leg(41, -3)]
}

test "twelve joints that each have to stand aside don't multiply the search" {
  zones = List.filled_by(12, index => {
    var spans = List.filled(13, span(-9, 9))
    spans[0] = span(4, 5)
    spans[index + 1] = span(-2, 2)
    Zone { name: "post", spans }
  })

  arm = Arm { joints: plain_joints(13), zones }
  expect choose(Trip { arm, start: List.filled(13, 0), goal: [9] + List.filled(12, 0) })
    == List.filled_by(12, index => leg(index + 1, 3))
      + [leg(0, 9)]
      + List.filled_by(12, index => leg(index + 1, -3))
}

// Returns the route, if there is one.
fn check_sample(sample: Sample) -> List<Leg>? {
  best = try sample.best_route()
  legs = choose(sample.trip())
  sample.check_way(legs)
  expect legs == best or sample.arm.zones.size > 12
  legs
}

test "the route is safe, and among twelve zones or fewer it's the best" (seed: u64, zones: u8) {
  _ = check_sample(random_sample(seed, zones % 15))
}

test "the route is the best on fixed trips, of which many need a detour, and some many turns" {
  set_time_limit(120s)
  var detours = 0, winding = 0
  for seed in 0..4000 {
    sample = random_sample(u64(seed), 12 - seed % 8)
    legs = check_sample(sample) else continue
    if way.length(legs) > passage.distance(sample.start, sample.goal) { detours += 1 }
    if legs.size > sample.start.size + 1 { winding += 1 }
  }

  expect detours >= 100 and winding >= 50
}
