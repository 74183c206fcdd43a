// Polynomials that fill boxes of exponents.

import packed_poly { Polynomial, Ring, Term }
import random { Rng }

// Each variable has a side and a step. The coefficients are random, so modulo a small prime many
// terms are missing.
pub fn box(ring: Ring, sides: [Int], steps: [Int], edit rng: Rng) -> Polynomial {
  var terms: List<Term> = [Term { coefficient: 1, exponents: [] }]
  for at, side in sides {
    terms = terms.flat_map(term => List.filled_by(side, n => Term {
      coefficient: rng.below(ring.prime()),
      exponents: term.exponents + [n * steps[at]],
    }))
  }

  ring.polynomial(terms)
}
