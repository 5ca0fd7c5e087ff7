// How the controller tells that its journal is about this arm, as it is now.
import clock
import ./motion { Move }

// Which rig this is, how many moves its arm has received, and the last of them. This says nothing
// of how far they got.
//
// A count wouldn't do alone. If a move is saved but never sent, another one takes its number, and
// two copies of a rig count alike while they go different ways.
pub data Tally { rig_id: Int = 0, count: Int = 0, last: Move? = none }

pub fn Tally.after(self, move: Move) -> Tally { Tally { ..self, count: @count + 1, last: move } }

// An id for a rig or a move. It's small enough for any reader of JSON to keep exact.
pub fn new_id() -> Int { clock.random_id(1 << 53) }
