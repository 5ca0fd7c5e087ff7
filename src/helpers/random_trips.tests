// Random poses, and small random arms with two poses to go between.
import random
import ../arm { Arm, Joint, Zone }
import ../models/routes { Sample, forbids, is_free }
import ../range { Range }

pub fn random_pose(arm: Arm, edit rng: random.Rng) -> List<Int> {
  loop {
    pose = arm.joints.map(joint => joint.limits.low + rng.below(joint.limits.width() + 1))
    if is_free(arm, pose) { return pose }
  }
}

pub fn goal_words(arm: Arm, pose: [Int]) -> Text {
  List.filled_by(pose.size, joint => "{arm.joints[joint].name}={pose[joint]}").join(" ")
}

// An arm of two to four joints, with fewer positions if it has more joints, and two allowed poses.
pub fn random_sample(seed: u64, zone_count: Int) -> Sample {
  var rng = random.new(seed)
  (joint_count, size) = [(2, 16), (2, 7), (3, 7), (4, 4)][rng.below(4)]
  limits = Range { low: -2, high: size - 3 }
  start = List.filled_by(joint_count, _ => rng.below(size) - 2)
  goal = List.filled_by(joint_count, _ => rng.below(size) - 2)
  joints = List.filled_by(joint_count, index => {
    Joint { name: "j{index}", limits, switch: start[index], speed: 100 }
  })

  widest = if zone_count > 12 { 3 } else { size * 3 / 4 }
  var zones = List<Zone>()
  while zones.size < zone_count {
    spans = joints.map(_ => {
      if joint_count > 2 and rng.below(4) == 0 { return limits }
      low = rng.below(size + 1) - 3
      Range { low, high: low + rng.below(widest) }
    })

    zone = Zone { name: "z{zones.size}", spans }
    if not forbids(zone, start) and not forbids(zone, goal) { zones.push(zone) }
  }

  Sample { arm: Arm { joints, zones }, start, goal }
}
