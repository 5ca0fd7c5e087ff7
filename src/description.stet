// Reads the JSON file in which an engineer describes an arm, and the words that give one more zone.
import json { Json }
import ./arm { Arm, Joint, Speed, Zone, is_allowed, starts_clear }
import ./range { Position, Range }

pub data Invalid { reason: Text }

data Description is Json { joints: List<JointEntry>, forbidden: List<ZoneEntry> }
data JointEntry { name: JointName, limits: Ends, switch: Position, speed: Speed }
data ZoneEntry { name: ZoneName, when: Map<Text, Ends> }

type Ends = (Position, Position) where it.0 <= it.1, "must have its low end first"
type JointName = Text where is_word(it), "must be a letter, and then letters, digits, - or _"
type ZoneName = Text where is_phrase(it), "must be one line that isn't blank"

fn is_word(name: Str) -> Bool {
  name.get(0) is some(first)
    and first.is_letter()
    and name.bytes.all(byte => byte.is_letter() or byte.is_digit() or byte is '-' | '_')
}

fn is_phrase(name: Str) -> Bool {
  not name.is_blank() and not name.char_list().any(char => char.is_unsafe_to_print())
}

// What a description means: a pose has to be within the limits, and outside every forbidden entry.
spec fn Description.allows(self, pose: [Int]) -> Bool {
  pose.size == @joints.size
    and every index, joint in @joints { joint.limits.0 <= pose[index] <= joint.limits.1 }
    and every entry in @forbidden { not entry.forbids(@joints, pose) }
}

// Every joint that the entry names is in the range that it gives.
spec fn ZoneEntry.forbids(self, joints: [JointEntry], pose: [Int]) -> Bool {
  every index, joint in joints {
    if @when.get(joint.name) is some((low, high)) {
      pose.get(index) is some(at) and low <= at <= high
    }
  }
}

spec fn ZoneEntry.names_only(self, joints: [Joint]) -> Bool {
  every name, _ in @when {
    any joint in joints { joint.name == name }
  }
}

spec fn Description.describes(self, arm: Arm) -> Bool {
  arm.joints.size == @joints.size
    and every index, entry in @joints { is_read_as(entry, arm.joints[index]) }
    and arm.zones.size == @forbidden.size
    and every index, entry in @forbidden { arm.zones[index].name == entry.name }
    and every entry in @forbidden { entry.names_only(arm.joints) }
    and every pose: List<Int> { is_allowed(arm, pose) == @allows(pose) }
}

spec fn is_read_as(entry: JointEntry, joint: Joint) -> Bool {
  (joint.name, joint.switch, joint.speed) == (entry.name, entry.switch, entry.speed)
    and (joint.limits.low, joint.limits.high) == entry.limits
}

spec fn has_distinct_names(joints: [Joint]) -> Bool {
  every later in 0..joints.size {
    every earlier in 0..later { joints[earlier].name != joints[later].name }
  }
}

spec fn has_spans_of(zone: Zone, entry: ZoneEntry, joints: [Joint]) -> Bool {
  zone.spans.size == joints.size and every index, joint in joints {
    span = zone.spans[index]
    if entry.when.get(joint.name) is some(ends) {
      span.low == ends.0 and span.high == ends.1
    } else {
      span == joint.limits
    }
  }
}

fn to_range(ends: Ends) -> Range { Range { low: ends.0, high: ends.1 } }

fn to_joint(entry: JointEntry) -> Joint {
  limits = to_range(entry.limits)
  if not limits.has(entry.switch) {
    fail Invalid { reason: "the switch of {entry.name} is outside its limits" }
  }

  Joint { name: entry.name, limits, switch: entry.switch, speed: entry.speed }
}

fn to_zone(entry: ZoneEntry, joints: [Joint]) -> Zone {
  claim if succeeds and has_distinct_names(joints) {
    result.name == entry.name and has_spans_of(result, entry, joints) and entry.names_only(joints)
  }

  // A joint that the entry doesn't name may be anywhere.
  var spans = joints.map(joint => joint.limits)
  for name, ends in entry.when {
    index = joints.find_where(joint => joint.name == name)
      else fail Invalid { reason: "\"{entry.name}\" names {name}, which isn't a joint" }

    // Such a zone would forbid nothing, which can't be what was meant.
    if not to_range(ends).overlaps(joints[index].limits) {
      fail Invalid { reason: "\"{entry.name}\" is outside the limits of {name}" }
    }

    spans[index] = to_range(ends)
  }

  Zone { name: entry.name, spans }
}

fn to_arm(description: Description) -> Arm {
  claim if succeeds { description.describes(result) and starts_clear(result) }

  if description.joints.is_empty() { fail Invalid { reason: "there are no joints" } }

  var joints = List<Joint>(), zones = List<Zone>()
  for entry in description.joints {
    if joints.any(joint => joint.name == entry.name) {
      fail Invalid { reason: "two joints are named {entry.name}" }
    }

    joints.push(to_joint(entry))
  }

  prove has_distinct_names(joints)
  for entry in description.forbidden { zones.push(to_zone(entry, joints)) }

  start = joints.map(joint => Range.at(joint.switch))
  if zones.first_where(zone => zone.contact(start) is not none) is some(zone) {
    fail Invalid { reason: "the arm starts at its switches, which \"{zone.name}\" forbids" }
  }

  Arm { joints, zones }
}

pub fn parse(source: [u8]) -> Arm {
  // The arm has the joints that were written, and allows exactly the poses that the text does.
  claim if succeeds {
    json.decode_strict<Description>(source) returns written and written.describes(result)
  }

  claim if succeeds { starts_clear(result) }

  description = json.decode_strict<Description>(source) catch e { fail Invalid { reason: "{e}" } }
  to_arm(description)
}

fn parse_ends(text: Str) -> Ends? {
  (low, high) = text.cut_text("..")
  Ends.of((try Position.of(try low.to_int()), try Position.of(try (try high).to_int())))
}

// Reads words such as "elbow=-600..450" as one more entry for this arm, with a name of its own.
pub fn parse_zone(name: Str, words: [Text], arm: Arm) -> Zone {
  if not is_phrase(name) {
    fail Invalid { reason: "the name \"{name}\" must be one line that isn't blank" }
  }

  if arm.zones.any(zone => zone.name == name) {
    fail Invalid { reason: "there's already a zone named \"{name}\"" }
  }

  if words.is_empty() { fail Invalid { reason: "\"{name}\" names no joint" } }

  var when = Map<Text, Ends>()
  for word in words {
    (joint, range) = word.cut('=')
    if when.has(joint) { fail Invalid { reason: "\"{name}\" names {joint} twice" } }
    when[joint] = parse_ends(range else "") else fail Invalid {
      reason: "the range of {joint} must be LOW..HIGH, whole numbers within a billion of zero, low end first",
    }
  }

  to_zone(ZoneEntry { name, when }, arm.joints)
}
