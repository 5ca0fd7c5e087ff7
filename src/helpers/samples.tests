// Arms and moves that the tests of several modules share.
import ../arm { Arm }
import ../description
import ../motion { Motion, Move }
import ../range { Range }
import ../way { Leg }

pub const rover_json: [u8] = embed "../../examples/rover.json"

// An arm whose slide gets past the sill only with the lift at exactly 5.
pub fn gate_json(speed: Int, more_zones: [Str]) -> Text {
  """
    \{
      "joints": [
        \{"name": "slide", "limits": [0, 10], "switch": 0, "speed": {speed}},
        \{"name": "lift", "limits": [0, 10], "switch": 0, "speed": {speed}}
      ],
      "forbidden": [
        \{"name": "sill", "when": \{"slide": [3, 4], "lift": [0, 4]}},
        \{"name": "lintel", "when": \{"slide": [3, 4], "lift": [6, 10]}}
        {more_zones.map(zone => ", {zone}").join("")}
      ]
    }
    """
}

// Beyond the gate, the floor keeps the lift from its switch. With the bulkhead too, the slide stops
// at 8.
pub const floor_json = `{"name": "floor", "when": {"slide": [5, 10], "lift": [0, 2]}}`
pub const bulkhead_json = `{"name": "bulkhead", "when": {"slide": [9, 9], "lift": [3, 10]}}`

// A goal for the rover, out beyond its wheel.
pub const drilling_goal = "shoulder=1400 elbow=400 drill=200"

pub const shoulder = 0
pub const elbow = 1
pub const drill = 2

pub fn rover() -> Arm { description.parse(rover_json) }

pub fn move_by(joint: Size, offset: Int) -> Move { Move { joint, motion: Motion.by(offset) } }

pub fn span(low: Int, high: Int) -> Range { Range { low, high } }

pub fn leg(joint: Size, offset: Int) -> Leg { Leg { joint, offset } }
