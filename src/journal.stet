// The controller's saved state: the arm and its zones, a track for each joint, and any goal.
import json { Json }
import ./arm { Arm, Hazard, Zone, hits_obstacle, is_allowed, is_within }
import ./motion { Move, Steps, can_take, position_after }
import ./range { Range, exactly }
import ./tally { Tally }
import ./track { Intent, Track }

pub type Journal {
  pub readonly arm: Arm,
  pub readonly tracks: List<Track>,
  pub readonly tally: Tally = Tally {},  // The moves that the arm is known to have received.
  pub readonly in_doubt: Move? = none,   // One more, which may not have reached it.
  pub readonly counted_on: Steps = 0,    // The steps that it has reported of the tally's last move.
  pub readonly goal: List<Int>? = none,  // The pose that's waiting to be reached.
  pub readonly added_zones: Size = 0,    // The arm's last zones, which its description didn't have.
}
  where tracks.size == arm.joints.size,
    goal is none or goal?.size == arm.joints.size,
    added_zones <= arm.zones.size

// An older build refuses a field that it doesn't know, so one that isn't in use is left out.
pub Journal is Json {
  is_saved = true
  omits_defaults = true
}

pub data Unsafe { hazard: Hazard }

// The arm has made other moves than the journal knows of, as when an old copy of either is put
// back, or the journal is another rig's.
pub data Mismatch {}

// A zone can't be added, since the arm may be in it, in this pose.
pub data Occupied { pose: List<Int> }

pub fn Journal.new(arm: Arm, rig_id: Int = 0) -> Journal {
  claim result.arm == arm
  claim every joint, track in result.tracks {
    track.range() == Range.at(arm.joints[joint].switch) and track.travel() == 0
  }

  Journal { arm, tracks: arm.joints.map(joint => Track.new(joint.switch)), tally: Tally { rig_id } }
}

pub fn Journal.ranges(self) -> List<Range> {
  claim result.size == @tracks.size
  claim every joint, track in @tracks { result[joint] == track.range() }

  @tracks.map(track => track.range())
}

pub fn Journal.added(self) -> [Zone] { @arm.zones[@arm.zones.size - @added_zones..] }

// The arm has got at least as far as the journal knows, in the same moves, or has gone on to the
// one in doubt.
pub spec fn Journal.recognizes(self, tally: Tally, last_taken: Steps) -> Bool {
  (tally == @tally and last_taken >= @counted_on)
    or (@in_doubt is not none
      and (tally.rig_id, tally.count, tally.last) == (@tally.rig_id, @tally.count + 1, @in_doubt))
}

// Refuses the journal unless it agrees with the arm's own tally, and with how far its last move
// got.
pub fn Journal.check_moves(self, tally: Tally, last_taken: Steps) {
  claim succeeds == @recognizes(tally, last_taken)

  if tally == @tally {
    if last_taken < @counted_on { fail Mismatch {} }
  } else if tally != @tally_if_received() {
    fail Mismatch {}
  }
}

// Records whether the move in doubt reached the arm, by a tally that has passed `check_moves`. It
// isn't told the arm's steps, which would give a position away.
pub fn Journal.settle_doubt(edit self, tally: Tally) {
  require tally == @tally or @in_doubt is not none
  claim @goal == old @goal and @added_zones == old @added_zones
  claim @arm == old @arm and @tracks == old @tracks
  claim @counted_on == if @tally == old @tally { old @counted_on } else { 0 }

  if tally == @tally { @in_doubt = none } else { @note_receipt(taken: 0) }
}

fn Journal.tally_if_received(self) -> Tally { @tally.after(@in_doubt else return @tally) }

// The latest move has reached the arm, which has taken at least this many steps of it.
fn Journal.note_receipt(edit self, taken: Steps) {
  (@tally, @in_doubt, @counted_on) = (@tally_if_received(), none, taken)
}

// The arm, its zones, the goal and every other joint's track are as they were.
spec fn changes_only(joint: Size, before: Journal, after: Journal) -> Bool {
  after.arm == before.arm
    and after.added_zones == before.added_zones
    and after.goal == before.goal
    and every other, track in before.tracks { other == joint or after.tracks.get(other) == track }
}

pub spec fn Journal.intends(self, move: Move) -> Bool {
  @tracks.get(move.joint)?.unfinished == Intent { motion: move.motion, confirmed: 0 }
}

// From every pose in these ranges, every step of the move is allowed.
pub spec fn is_safe_from(arm: Arm, ranges: [Range], move: Move, switch: Int) -> Bool {
  every pose: List<Int> {
    every start: Int {
      every taken: Int {
        if passes_through(ranges, move, switch, start, taken, pose) { is_allowed(arm, pose) }
      }
    }
  }
}

// The moving joint started in its range and has taken some steps, and the others are in theirs.
pub spec fn passes_through(
  ranges: [Range],
  move: Move,
  switch: Int,
  start: Int,
  taken: Int,
  pose: [Int],
) -> Bool {
  pose.size == ranges.size
    and move.joint < ranges.size
    and ranges[move.joint].low <= start <= ranges[move.joint].high
    and can_take(move.motion, switch, start, taken)
    and pose[move.joint] == position_after(move.motion, start, taken)
    and every joint, range in ranges {
      joint == move.joint or range.low <= pose[joint] <= range.high
    }
}

// Records the intent to make a move, unless it's unsafe.
pub fn Journal.begin(edit self, move: Move) {
  require move.joint < @tracks.size

  // Every unsafe move is refused, and no other.
  claim succeeds == is_safe_from(@arm, (old self).ranges(), move, @tracks[move.joint].switch)
  claim if fails { self == old self }
  claim if succeeds { @intends(move) }
  claim changes_only(move.joint, old self, self)

  // A refusal gives a pose that the move could pass through, and what the arm would hit there.
  claim if fails refusal {
    hits_obstacle(@arm, refusal.hazard) and any start: Int {
      any taken: Int {
        passes_through(
          (old self).ranges(),
          move,
          @tracks[move.joint].switch,
          start,
          taken,
          refusal.hazard.pose,
        )
      }
    }
  }

  // The range keeps all that it had, and grows by the move's way. Travel counts the whole move.
  claim if succeeds {
    (was, now) = ((old @tracks)[move.joint], @tracks[move.joint])
    now.range().covers(was.range())
      and now.range() == move.motion.sweep(was.range(), was.switch)
      and now.travel() == was.travel() + move.motion.steps
  }

  var track = @tracks[move.joint], ranges = @ranges()
  spec before = ranges
  track.begin(move.motion)
  ranges[move.joint] = track.range()
  if @arm.hazard(ranges) is some(hazard) {
    // The joint gets to the hazard from the nearest position in its range.
    spec hit = hazard.pose[move.joint]
    spec start = max(before[move.joint].low, min(hit, before[move.joint].high))
    prove passes_through(before, move, track.switch, start, (hit - start).abs(), hazard.pose)
    fail Unsafe { hazard }
  }

  @tracks[move.joint] = track
  @in_doubt = move
}

// Records that the joint has taken at least this many steps of its move.
pub fn Journal.confirm(edit self, joint: Size, taken: Steps) {
  require joint < @tracks.size
  claim if fails { self == old self }
  claim changes_only(joint, old self, self)
  claim if succeeds {
    @tracks[joint].unfinished?.confirmed == taken and @counted_on == taken
  }

  // Progress can only narrow the range, and the rest of the move still counts as travel.
  claim (old @tracks)[joint].range().covers(@tracks[joint].range())
  claim @tracks[joint].travel() == (old @tracks)[joint].travel()

  @tracks[joint].confirm(taken)
  @note_receipt(taken)
}

// Records that the joint has stopped, after exactly this many steps of its move.
pub fn Journal.finish(edit self, joint: Size, taken: Steps, is_on_switch: Bool) {
  require joint < @tracks.size
  claim if fails { self == old self }
  claim changes_only(joint, old self, self)
  claim if succeeds { @counted_on == taken }

  // The end can only narrow the range, and just the steps that weren't taken come off the travel.
  claim if succeeds {
    (was, now) = ((old @tracks)[joint], @tracks[joint])
    was.unfinished is some(intent)
      and now.unfinished is none
      and was.range().covers(now.range())
      and now.travel() == was.travel() - (intent.motion.steps - taken)
      and (not is_on_switch or now.range() == Range.at(was.switch))
  }

  @tracks[joint].finish(taken, is_on_switch)
  @note_receipt(taken)
}

// Makes this the waiting goal, in place of any other.
pub fn Journal.aim(edit self, goal: [Int]) {
  require goal.size == @tracks.size
  claim self == Journal { ..old self, goal: copy goal }

  @goal = copy goal
}

// Ends the wait for the goal, if every joint is known to be there. Returns whether it did.
pub fn Journal.arrive(edit self) -> Bool {
  claim result
    == (old @goal is some(goal)
      and every joint, track in @tracks { track.range() == Range.at(goal[joint]) })
  claim self == if result { Journal { ..old self, goal: none } } else { old self }

  if @ranges() != exactly(@goal else return false) { return false }
  @goal = none
  true
}

// The arm has the joints of this description, and its zones are those, and then the added ones.
pub spec fn Journal.extends(self, described: Arm) -> Bool {
  @arm.joints == described.joints
    and @arm.zones.size == described.zones.size + @added_zones
    and every index, zone in described.zones { @arm.zones[index] == zone }
}

// The description, the ranges, the travel, the goal and what's known of the moves are as they were.
pub spec fn changes_only_added_zones(before: Journal, after: Journal) -> Bool {
  described = before.arm.zones.size - before.added_zones
  after.arm.joints == before.arm.joints
    and after.arm.zones.size - after.added_zones == described
    and every index in 0..described { after.arm.zones[index] == before.arm.zones[index] }
    and after == Journal { ..before, arm: after.arm, added_zones: after.added_zones }
}

// Adds a zone after all the others, unless the arm may be in it.
pub fn Journal.forbid(edit self, zone: Zone) {
  require zone.spans.size == @tracks.size
  claim changes_only_added_zones(old self, self)
  claim if fails { self == old self } else { @arm.zones == old @arm.zones + [zone] }

  // It's refused if, and only if, it has a pose that the arm may be in.
  claim if fails refusal {
    is_within(refusal.pose, @ranges()) and is_within(refusal.pose, zone.spans)
  }

  claim if succeeds {
    every pose: List<Int> {
      not (is_within(pose, @ranges()) and is_within(pose, zone.spans))
    }
  }

  if zone.contact(@ranges()) is some(pose) { fail Occupied { pose } }
  @arm.zones.push(zone)
  @added_zones += 1
}

// Takes away the added zone of this name. Returns whether there was one.
pub fn Journal.allow(edit self, name: Str) -> Bool {
  claim changes_only_added_zones(old self, self)

  // Just one zone goes, which has that name, and the others keep their order.
  claim if result {
    any index, zone in old @arm.zones {
      zone.name == name and @arm.zones == (old @arm.zones)[..index] + (old @arm.zones)[index + 1..]
    }
  } else {
    self == old self and every index in @arm.zones.size - @added_zones..@arm.zones.size {
      @arm.zones[index].name != name
    }
  }

  claim every zone in (old self).added() { zone.name == name or @added().has(zone) }

  first = @arm.zones.size - @added_zones
  index = @arm.zones[first..].find_where(zone => zone.name == name) else return false
  @added_zones -= 1
  _ = @arm.zones.remove(first + index)
  true
}
