// Arms and moves that the tests of several modules share.
import ./arm { Arm }
import ./description
import ./motion { Motion, Move }

pub const rover_json: [u8] = embed "../examples/rover.json"

// The slide gets past the sill only with the lift at exactly 5, and never past the bulkhead.
pub const bulkhead_json = """
  \{
    "joints": [
      \{"name": "slide", "limits": [0, 10], "switch": 0, "speed": 100},
      \{"name": "lift", "limits": [0, 10], "switch": 0, "speed": 100}
    ],
    "forbidden": [
      \{"name": "sill", "when": \{"slide": [3, 4], "lift": [0, 4]}},
      \{"name": "lintel", "when": \{"slide": [3, 4], "lift": [6, 10]}},
      \{"name": "floor", "when": \{"slide": [5, 10], "lift": [0, 2]}},
      \{"name": "bulkhead", "when": \{"slide": [9, 9], "lift": [3, 10]}}
    ]
  }
  """

pub const shoulder = 0
pub const elbow = 1
pub const drill = 2

pub fn rover() -> Arm { description.parse(rover_json) }

pub fn move_by(joint: Size, offset: Int) -> Move { Move { joint, motion: Motion.by(offset) } }
