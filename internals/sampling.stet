// Chooses where to take samples.
//
// Even steps might all fall at the same place in the rows of a box or a grid. These places have no
// such pattern, and they're the same on every run.

import ./word { golden_fraction }

// Returns the nth of a sequence of numbers that are scattered evenly below `end`.
pub inline fn scattered(n: Size, end: Int) -> Int {
  Int((u64(n) *% golden_fraction).mul_high(u64(end)))
}

// Returns `most` numbers below `end`, or all of them if there are no more.
pub fn spread(end: Size, most: Size) -> List<Size> {
  if end <= most { return List<Size>.filled_by(end, at => at) }
  List<Size>.filled_by(most, at => scattered(at + 1, end))
}
