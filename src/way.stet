// A way is a list of legs, each of which shifts one joint. Every search answers with one.
import ./arm { Arm }
import ./range { Range }

pub data Leg { joint: Size, offset: Int }

pub fn length(legs: [Leg]) -> Int { legs.sum(leg => leg.offset.abs()) }

// Everywhere that the joints may be during a leg.
pub fn Leg.swept(self, ranges: [Range]) -> List<Range> {
  start = ranges[@joint]
  var swept = copy ranges
  swept[@joint] = Range { low: start.low + min(@offset, 0), high: start.high + max(@offset, 0) }
  swept
}

// Adds a leg to a way, as part of the last leg if it carries straight on.
pub fn extended(take legs: List<Leg>, leg: Leg) -> List<Leg> {
  if edit legs.last() is some(last)
      and last.joint == leg.joint
      and last.offset.sign() == leg.offset.sign() {
    last.offset += leg.offset
  } else {
    legs.push(leg)
  }

  legs
}

// The same way, with one leg for each run of them that carries straight on.
pub fn merged(legs: [Leg]) -> List<Leg> {
  var runs = List<Leg>()
  for leg in legs { runs = extended(runs, leg) }

  runs
}

// The way back from a way's end to its start.
pub fn undone(legs: [Leg]) -> List<Leg> {
  legs.reversed().map(leg => Leg { ..leg, offset: -leg.offset })
}

// The zones that a way from these ranges runs into, earliest leg first. It stops looking once it
// has found `at_most` of them.
pub fn zones_on(
  legs: [Leg],
  arm: Arm,
  take ranges: List<Range>,
  at_most: Size? = none,
) -> List<Size> {
  var hit = Set<Size>()
  for leg in legs {
    swept = leg.swept(ranges)
    for index, zone in arm.zones {
      if zone.contact(swept) is none { continue }
      _ = hit.add(index)
      if hit.size == at_most { return hit.keys() }
    }

    ranges[leg.joint] = ranges[leg.joint].shifted(leg.offset)
  }

  hit.keys()
}

pub fn first_zone_on(legs: [Leg], arm: Arm, take ranges: List<Range>) -> Size? {
  zones_on(legs, arm, ranges, at_most: 1).first()
}
