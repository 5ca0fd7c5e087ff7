// Reads the JSON file in which an engineer describes an arm.
import json { Json }
import ./arm { Arm, Joint, Speed, Zone }
import ./range { Position, Range }

pub data Invalid { reason: Text }

data Description is Json { joints: List<JointEntry>, forbidden: List<ZoneEntry> }
data JointEntry { name: JointName, limits: Ends, switch: Position, speed: Speed }
data ZoneEntry { name: ZoneName, when: Map<Text, Ends> }

type Ends = (Position, Position) where it.0 <= it.1, "must have its low end first"
type JointName = Text where is_word(it), "must be a letter, and then letters, digits, - or _"
type ZoneName = Text where is_phrase(it), "must be one line that isn't blank"

fn is_word(name: Str) -> Bool {
  name.get(0) is some(first)
    and first.is_letter()
    and name.bytes.all(byte => byte.is_letter() or byte.is_digit() or byte is '-' | '_')
}

fn is_phrase(name: Str) -> Bool {
  not name.is_blank() and not name.char_list().any(char => char.is_unsafe_to_print())
}

fn to_range(ends: Ends) -> Range { Range { low: ends.0, high: ends.1 } }

fn to_joint(entry: JointEntry) -> Joint {
  limits = to_range(entry.limits)
  if not limits.has(entry.switch) {
    fail Invalid { reason: "the switch of {entry.name} is outside its limits" }
  }

  Joint { name: entry.name, limits, switch: entry.switch, speed: entry.speed }
}

fn to_zone(entry: ZoneEntry, joints: [Joint]) -> Zone {
  // A joint that the entry doesn't name may be anywhere.
  var spans = joints.map(joint => joint.limits)
  for name, ends in entry.when {
    index = joints.find_where(joint => joint.name == name)
      else fail Invalid { reason: "\"{entry.name}\" names {name}, which isn't a joint" }

    // Such a zone would forbid nothing, which can't be what was meant.
    if not to_range(ends).overlaps(joints[index].limits) {
      fail Invalid { reason: "\"{entry.name}\" is outside the limits of {name}" }
    }

    spans[index] = to_range(ends)
  }

  Zone { name: entry.name, spans }
}

pub fn parse(source: [u8]) -> Arm {
  description = json.decode_strict<Description>(source) catch e { fail Invalid { reason: "{e}" } }
  if description.joints.is_empty() { fail Invalid { reason: "there are no joints" } }

  var joints = List<Joint>(), zones = List<Zone>()
  for entry in description.joints {
    if joints.any(joint => joint.name == entry.name) {
      fail Invalid { reason: "two joints are named {entry.name}" }
    }

    joints.push(to_joint(entry))
  }

  for entry in description.forbidden { zones.push(to_zone(entry, joints)) }

  start = joints.map(joint => Range.at(joint.switch))
  if zones.first_where(zone => zone.contact(start) is not none) is some(zone) {
    fail Invalid { reason: "the arm starts at its switches, which \"{zone.name}\" forbids" }
  }

  Arm { joints, zones }
}
