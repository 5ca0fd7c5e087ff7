// The words and tables that an engineer reads.
import unicode
import ./arm { Arm, Hazard, Obstacle }
import ./journal { Journal }
import ./mechanism { Mechanism }
import ./motion { Motion }
import ./range { Range }

fn range_text(range: Range) -> Text {
  if range.is_exact() { "{range.low}" } else { "{range.low}..{range.high}" }
}

fn motion_text(motion: Motion) -> Text {
  sign = if motion.direction is :up { "+" } else { "-" }
  ending = if motion.stops_at_switch { " or until its switch" } else { "" }
  "{sign}{motion.steps}{ending}"
}

pub fn obstacle_name(arm: Arm, obstacle: Obstacle) -> Text {
  match obstacle {
    :hard_stop(joint) => "{arm.joints[joint].name} against its hard stop"
    :zone(zone) => arm.zones[zone].name
  }
}

// Names the obstacle, and the positions of just those joints that have a part in hitting it.
pub fn hazard_text(arm: Arm, hazard: Hazard) -> Text {
  var positions = List<Text>()
  for index, joint in arm.joints {
    has_part = match hazard.obstacle {
      :hard_stop(stopped) => stopped == index
      :zone(zone) => not arm.zones[zone].spans[index].covers(joint.limits)
    }

    if has_part { positions.push("{joint.name} at {hazard.pose[index]}") }
  }

  "{obstacle_name(arm, hazard.obstacle)} ({positions.join(", ")})"
}

pub fn status(journal: Journal) -> Text {
  var rows: List<List<Text>> = [["joint", "position", "travel"]]
  for index, track in journal.tracks {
    var row: List<Text> = [
      journal.arm.joints[index].name,
      range_text(track.range()),
      "{track.travel()}",
    ]
    if track.unfinished is some(intent) {
      row.push("unfinished: {intent.confirmed} confirmed of {motion_text(intent.motion)}")
    }

    rows.push(row)
  }

  unicode.format_table(rows, [:left, :right, :right])
}

pub fn truth(mechanism: Mechanism) -> Text {
  var rows: List<List<Text>> = [["joint", "position", "travel"]]
  for index, motor in mechanism.motors {
    rows.push([mechanism.arm.joints[index].name, "{motor.position}", "{motor.travel}"])
  }

  "{unicode.format_table(rows, [:left, :right, :right])}collisions: {mechanism.collisions}\n"
}
