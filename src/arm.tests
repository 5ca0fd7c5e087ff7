import ./helpers/samples { span }

fn drilling_arm() -> Arm {
  Arm {
    joints: [
      Joint { name: "shoulder", limits: span(0, 100), switch: 0, speed: 10 },
      Joint { name: "drill", limits: span(0, 40), switch: 0, speed: 10 },
    ],
    zones: [Zone { name: "deck", spans: [span(30, 70), span(15, 40)] }],
  }
}

test "ranges that pass beside a zone are safe" {
  expect drilling_arm().hazard([span(0, 100), span(0, 14)]) is none
  expect drilling_arm().hazard([span(71, 100), span(0, 40)]) is none
}

test "a zone's edge is forbidden" {
  expect drilling_arm().hazard([span(70, 100), span(0, 15)])
    == Hazard { obstacle: :zone(0), pose: [70, 15] }
}

test "a zone is found in the middle of ranges whose ends are all safe" {
  expect drilling_arm().hazard([span(0, 100), span(20, 20)])
    == Hazard { obstacle: :zone(0), pose: [30, 20] }
}

test "a step past either limit hits a hard stop" {
  expect drilling_arm().hazard([span(0, 0), span(-1, 5)])
    == Hazard { obstacle: :hard_stop(1), pose: [0, -1] }
  expect drilling_arm().hazard([span(90, 101), span(0, 0)])
    == Hazard { obstacle: :hard_stop(0), pose: [101, 0] }
}

test "a joint's clear part ends at a zone only if the other joints may be in line with it" {
  (shoulder, drill, clear) = each(
    (span(5, 9), span(0, 14), span(2, 90)),
    (span(5, 9), span(0, 15), span(2, 29)),
    (span(71, 80), span(40, 40), span(71, 90)),
  )

  expect drilling_arm().clear_part(span(2, 90), [shoulder, drill], 0) == clear
}
