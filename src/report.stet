// The words and tables that an engineer reads.
import unicode
import ./arm { Arm, Hazard, Obstacle }
import ./goals { Unreachable }
import ./journal { Journal }
import ./mechanism { Mechanism }
import ./motion { Motion, Move }
import ./planner { Blockage, Plan }
import ./range { Range }

pub const recovery_warning =
  "warning: a kill during this recovery may leave a joint with no safe way\n"

pub const route_warning = "warning: a kill on this route may leave a joint with no safe way\n"

fn range_text(range: Range) -> Text {
  if range.is_exact() { "{range.low}" } else { "{range.low}..{range.high}" }
}

fn motion_text(motion: Motion) -> Text {
  sign = if motion.direction is :up { "+" } else { "-" }
  ending = if motion.stops_at_switch { " or until its switch" } else { "" }
  "{sign}{motion.steps}{ending}"
}

pub fn move_text(arm: Arm, move: Move) -> Text {
  "{arm.joints[move.joint].name} {motion_text(move.motion)}"
}

pub fn obstacle_name(arm: Arm, obstacle: Obstacle) -> Text {
  match obstacle {
    :hard_stop(joint) => "{arm.joints[joint].name} against its hard stop"
    :zone(zone) => arm.zones[zone].name
  }
}

// Names the obstacle, and the positions of just those joints that have a part in hitting it.
pub fn hazard_text(arm: Arm, hazard: Hazard) -> Text {
  joints: List<Size> = match hazard.obstacle {
    :hard_stop(joint) => [joint]
    :zone(zone) => arm.joints_of(zone)
  }

  positions = joints.map(joint => "{arm.joints[joint].name} at {hazard.pose[joint]}")
  "{obstacle_name(arm, hazard.obstacle)} ({positions.join(", ")})"
}

pub fn pose_text(arm: Arm, pose: [Int]) -> Text {
  List.filled_by(pose.size, joint => "{arm.joints[joint].name} {pose[joint]}").join(", ")
}

fn goal_line(journal: Journal) -> Text {
  goal = journal.goal else return ""
  "goal: {pose_text(journal.arm, goal)}\n"
}

pub fn status(journal: Journal) -> Text {
  var rows: List<List<Text>> = [["joint", "position", "travel"]]
  for index, track in journal.tracks {
    var row: List<Text> = [
      journal.arm.joints[index].name,
      range_text(track.range()),
      "{track.travel()}",
    ]
    if track.unfinished is some(intent) {
      row.push("unfinished: {intent.confirmed} confirmed of {motion_text(intent.motion)}")
    }

    rows.push(row)
  }

  unicode.format_table(rows, [:left, :right, :right]) + goal_line(journal)
}

pub fn truth(mechanism: Mechanism) -> Text {
  var rows: List<List<Text>> = [["joint", "position", "travel"]]
  for index, motor in mechanism.motors {
    rows.push([mechanism.arm.joints[index].name, "{motor.position}", "{motor.travel}"])
  }

  "{unicode.format_table(rows, [:left, :right, :right])}collisions: {mechanism.collisions}\n"
}

pub fn explanation(arm: Arm, blockage: Blockage) -> Text {
  joint = arm.joints[blockage.joint]
  var text = "{joint.name} has no safe way from {range_text(blockage.range)} to its switch at {joint.switch}:\n"
  for (motion, hazard) in blockage.straight {
    text.add("  moving {motion_text(motion)} risks {hazard_text(arm, hazard)}\n")
  }

  if not blockage.zones.is_empty() {
    names = blockage.zones.map(zone => arm.zones[zone].name)
    text.add("  every way between the hard stops risks {names.join(" or ")}\n")
  }

  text
}

pub fn plan_text(arm: Arm, plan: Plan) -> Text {
  if plan.stages.is_empty() and plan.blockages.is_empty() {
    return "every joint is known exactly\n"
  }

  var text = ""
  for stage in plan.stages {
    name = arm.joints[stage.joint].name
    text.add(
      if stage.is_sure {
        "to find the switch of {name}:\n"
      } else {
        "to look for the switch of {name}, which may be out of reach:\n"
      }
    )
    for move in stage.moves { text.add("  {move_text(arm, move)}\n") }
  }

  if plan.stages.any(stage => not stage.is_sure) { text.add("if that finds nothing,\n") }
  for blockage in plan.blockages { text.add(explanation(arm, blockage)) }

  text
}

pub fn route_text(arm: Arm, route: [Move]) -> Text {
  if route.is_empty() { return "the goal needs no more moves\n" }
  "to reach the goal:\n{route.map(move => "  {move_text(arm, move)}\n").join("")}"
}

pub fn unreachable_text(arm: Arm, why: Unreachable) -> Text {
  match why {
    :forbidden(hazard) if hazard.obstacle is :hard_stop(_) =>
      "that goal risks {obstacle_name(arm, hazard.obstacle)}"
    :forbidden(hazard) => "that goal risks {hazard_text(arm, hazard)}"
    :closed(zones) =>
      "every way to that goal risks {zones.map(zone => arm.zones[zone].name).join(" or ")}"
  }
}
