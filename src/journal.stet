// The controller's saved state: the arm's description, and a track for each joint.
import json { Json }
import ./arm { Arm, Hazard, is_allowed, is_within }
import ./motion { Move, Steps, can_take, position_after }
import ./range { Range }
import ./tally { Tally }
import ./track { Intent, Track }

pub type Journal {
  pub readonly arm: Arm,
  pub readonly tracks: List<Track>,
  pub readonly tally: Tally = Tally {},  // The moves that the arm is known to have received.
  pub readonly in_doubt: Move? = none,   // One more, which may not have reached it.
} where tracks.size == arm.joints.size

pub Journal is Json { is_saved = true }

pub data Unsafe { hazard: Hazard }

// The arm has received other moves than the journal knows of, as when an old copy is put back.
pub data Mismatch {}

pub fn Journal.new(arm: Arm) -> Journal {
  Journal { arm, tracks: arm.joints.map(joint => Track.new(joint.switch)) }
}

pub fn Journal.ranges(self) -> List<Range> {
  claim result.size == @tracks.size
  claim every joint, track in @tracks { result[joint] == track.range() }

  @tracks.map(track => track.range())
}

// Checks the arm's own tally, which also settles whether the last move reached it.
pub fn Journal.resume(edit self, tally: Tally) {
  if tally != @tally and tally != @tally_if_received() { fail Mismatch {} }
  (@tally, @in_doubt) = (tally, none)
}

fn Journal.tally_if_received(self) -> Tally { @tally.after(@in_doubt else return @tally) }

// The arm has reported on its move, so that must have reached it.
fn Journal.note_receipt(edit self) { (@tally, @in_doubt) = (@tally_if_received(), none) }

pub spec fn Journal.intends(self, move: Move) -> Bool {
  @tracks.get(move.joint)?.unfinished == Intent { motion: move.motion, confirmed: 0 }
}

// From every pose in these ranges, every step of the move is allowed.
pub spec fn is_safe_from(arm: Arm, ranges: [Range], move: Move, switch: Int) -> Bool {
  every pose: List<Int> {
    every start: Int {
      every taken: Int {
        if passes_through(ranges, move, switch, start, taken, pose) { is_allowed(arm, pose) }
      }
    }
  }
}

// The moving joint started in its range and has taken some steps, and the others are in theirs.
pub spec fn passes_through(
  ranges: [Range],
  move: Move,
  switch: Int,
  start: Int,
  taken: Int,
  pose: [Int],
) -> Bool {
  pose.size == ranges.size
    and move.joint < ranges.size
    and ranges[move.joint].low <= start <= ranges[move.joint].high
    and can_take(move.motion, switch, start, taken)
    and pose[move.joint] == position_after(move.motion, start, taken)
    and every joint, range in ranges {
      joint == move.joint or range.low <= pose[joint] <= range.high
    }
}

// Records the intent to make a move, unless it's unsafe.
pub fn Journal.begin(edit self, move: Move) {
  require move.joint < @tracks.size

  // Every unsafe move is refused, and no other.
  claim succeeds == is_safe_from(@arm, (old self).ranges(), move, @tracks[move.joint].switch)
  claim if fails { self == old self }
  claim if succeeds { @intends(move) }

  var track = @tracks[move.joint], ranges = @ranges()
  spec before = ranges
  track.begin(move.motion)
  ranges[move.joint] = track.range()
  if @arm.hazard(ranges) is some(hazard) {
    // The joint gets to the hazard from the nearest position in its range.
    spec hit = hazard.pose[move.joint]
    spec start = max(before[move.joint].low, min(hit, before[move.joint].high))
    prove passes_through(before, move, track.switch, start, (hit - start).abs(), hazard.pose)
    fail Unsafe { hazard }
  }

  @tracks[move.joint] = track
  @in_doubt = move
}

pub fn Journal.confirm(edit self, joint: Size, taken: Steps) {
  @tracks[joint].confirm(taken)
  @note_receipt()
}

pub fn Journal.finish(edit self, joint: Size, taken: Steps, is_on_switch: Bool) {
  @tracks[joint].finish(taken, is_on_switch)
  @note_receipt()
}
