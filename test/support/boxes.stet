// Polynomials that fill boxes of exponents.

import packed_poly { Polynomial, Ring }
import random { Rng }

// Each variable has a side and a step. The coefficients are random, so modulo a small prime many
// terms are missing.
pub fn box(ring: Ring, sides: [Int], steps: [Int], edit rng: Rng) -> Polynomial {
  var count = 1, text = "0"
  for side in sides { count *= side }

  // A list of terms would leave so many freed blocks that they could hide a product's memory.
  for n in 0..count {
    text.add("+{rng.below(ring.prime())}")
    var rest = n
    for at, side in sides {
      text.add("*{ring.variables()[at]}^{rest % side * steps[at]}")
      rest /= side
    }
  }

  ring.parse(text)
}
