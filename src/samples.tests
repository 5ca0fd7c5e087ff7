// Arms and moves that the tests of several modules share.
import ./arm { Arm }
import ./description
import ./motion { Motion, Move }

pub const rover_json: [u8] = embed "../examples/rover.json"

pub const shoulder = 0
pub const elbow = 1
pub const drill = 2

pub fn rover() -> Arm { description.parse(rover_json) }

pub fn move_by(joint: Size, offset: Int) -> Move { Move { joint, motion: Motion.by(offset) } }
