// Chooses the zones that a search heeds, and those that an explanation names.
//
// A search's cost multiplies with each joint that its zones name. That matters most when every way
// is closed, since it then has to visit every place that it can reach. So among more than a few
// zones, both choices keep to as few joints as they can.
import ./arm { Arm }
import ./range { Range }
import ./way { Leg, first_zone_on, zones_on }

// Up to this many, the plainer choices are quick enough. This decides the speed and which of
// several true answers is given, and no rule rests on it.
const few_zones = 12

// Returns a zone that the way runs into, or none if it's safe. If that were always the first, a
// plain wall would wait until every detour on the way to it had been worked out.
pub fn next_zone(heeded: [Size], legs: [Leg], arm: Arm, ranges: [Range]) -> Size? {
  if heeded.size < few_zones { return first_zone_on(legs, arm, copy ranges) }
  zones_on(legs, arm, copy ranges).min_by(zone => arm.joints_of(zone).size)
}

// Leaves out each of these zones that every way is closed without, so that the rest all matter.
// It first tries to leave out all the zones of a joint at once.
pub fn needed_zones(arm: Arm, take zones: List<Size>, is_closed: fn([Size]) -> Bool) -> List<Size> {
  for joint in 0..arm.joints.size {
    if zones.size <= few_zones { break }
    others = zones.filter(zone => not arm.joints_of(zone).has(joint))
    if others.size < zones.size and is_closed(others) { zones = others }
  }

  for zone in copy zones {
    others = zones.filter(other => other != zone)
    if is_closed(others) { zones = others }
  }

  zones
}
