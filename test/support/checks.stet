// Stops a script if an answer is wrong.

import packed_poly { Polynomial, Ring }
import random { Rng }

pub fn check(is_right: Bool, what: Str) {
  if is_right { return }
  Log.line("{what} is wrong")
  panic("an answer is wrong")
}

// A product's value at a point has to be that of its factors, multiplied.
pub fn check_product(a: Polynomial, b: Polynomial, product: Polynomial, point: [Int]) {
  expected = i128(a.evaluate(point)) * b.evaluate(point) % a.ring.prime()
  check(product.evaluate(point) == expected, "the product's value")
}

// None of its numbers is zero, which would hide most terms.
pub fn any_point(ring: Ring, edit rng: Rng) -> List<Int> {
  ring.variables().map(_ => rng.between(1, ring.prime() - 1))
}
