// How the controller tells that its journal is still about the arm as it is now.
import ./motion { Move }

// How many moves the arm has received, and the last of them. This says nothing of how far they got.
//
// A count wouldn't do alone. If a move is saved but never sent, another one takes its number.
pub data Tally { count: Int = 0, last: Move? = none }

pub fn Tally.after(self, move: Move) -> Tally { Tally { count: @count + 1, last: move } }
