// Checks, as the program runs, that a remainder can't be divided any further.
//
// Some methods never look at the remainder, though their quotient is right only if that's true of
// it. So this shares no code with their search for multiples.

import ./layout { Layout }
import ./terms { Terms }

pub fn check_remainder(remainder: Terms, divisor: Terms) {
  if not is_reduced(remainder, divisor) { panic("a remainder can still be divided") }
}

fn is_reduced(remainder: Terms, divisor: Terms) -> Bool {
  require not divisor.is_empty()

  if remainder.is_empty() or divisor.degree() > remainder.degree() { return true }

  is_alike = divisor.layout.words == remainder.layout.words
  widened = if is_alike { List<u64>() } else { divisor.key_in(remainder.layout, 0) }
  leading = if is_alike { divisor.key(0) } else { widened[..] }
  remainder.placed_pages()
    .all(placed => not has_multiple(placed.page.keys, leading, remainder.layout))
}

simd fn has_multiple(keys: [u64], key: [u64], layout: Layout) -> Bool {
  [only] = key else return keys.chunks(layout.words).any(other => layout.divides(key, other))

  var found: u64 = 0
  for other in keys { found |= u64(layout.format.divides(only, other)) }
  found != 0
}
