// Positions along one joint, counted in motor steps.

// Positions fit a 32-bit step counter, and so does the distance between any two.
pub type Position = Int where -1_000_000_000 <= it <= 1_000_000_000

// The positions from low to high, including both.
pub data Range { low: Int, high: Int } where low <= high

pub fn Range.at(position: Int) -> Range { Range { low: position, high: position } }

pub fn exactly(pose: [Int]) -> List<Range> { pose.map(position => Range.at(position)) }

pub fn Range.is_exact(self) -> Bool { @low == @high }

pub fn Range.width(self) -> Int { @high - @low }

pub fn Range.has(self, position: Int) -> Bool { @low <= position <= @high }

pub fn Range.covers(self, other: Range) -> Bool { @low <= other.low and other.high <= @high }

pub fn Range.overlaps(self, other: Range) -> Bool { @low <= other.high and other.low <= @high }

pub fn Range.nearest_to(self, position: Int) -> Int { max(@low, min(position, @high)) }

pub fn Range.shifted(self, offset: Int) -> Range {
  Range { low: @low + offset, high: @high + offset }
}
