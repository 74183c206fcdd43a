// Decides whether some work is worth waking the other cores for, which takes about 10 microseconds.

import parallel

const fewest_terms = 1 << 13

// Returns `make(0)` to `make(count - 1)`, which between them go over about this many terms.
pub inline fn filled_by<T: Owned>(count: Int, terms: Int, make: pure fn(Int) -> T) -> List<T> {
  if terms < fewest_terms { List.filled_by(count, make) } else { parallel.filled_by(count, make) }
}
