import packed_poly { Ring, Term }
import random
import /test/support/moduli { largest_prime }
import ./model { Model }
import ./samples { Sampler, ring_of }

test "sums, differences and multiples agree with the model" (seed: Int, factor: Int) {
  var sampler = Sampler.new(seed)
  (a, b) = (sampler.next(20), sampler.next(20))
  expect a.model.matches(a.polynomial)
  expect a.model.add(b.model).matches(a.polynomial.add(b.polynomial))
  expect a.model.add(b.model.scale(-1)).matches(a.polynomial.subtract(b.polynomial))
  expect a.model.scale(factor).matches(a.polynomial.scale(factor))
  expect a.polynomial.add(b.polynomial).subtract(b.polynomial) == a.polynomial
}

test "a sum whose high terms cancel equals one that never had them" {
  ring = Ring.new(7, ["x", "y"])
  high = ring.parse("x^5000000000 + y")
  expect ring.parse("x + 1").add(high).subtract(high) == ring.parse("x + 1")
  expect high.subtract(high) == ring.constant(0) and high.scale(7) == ring.constant(0)
}

test "polynomials of different rings can't be added" {
  x = Ring.new(7, ["x", "y"]).variable("x")
  other = each(Ring.new(11, ["x", "y"]), Ring.new(7, ["y", "x"]), Ring.new(7, ["x"])).variable("x")
  expect x.add(other) fails :different_rings
  expect x.subtract(other) fails :different_rings
}

// Each run of terms is on one side alone, or on both with coefficients that may cancel.
fn check_runs(seed: Int, prime: Int, size: Int, step: Int) {
  var rng = random.new(seed), left = List<Term>(), right = List<Term>(), kind = 0
  for n in 0..size {
    if rng.chance(0.05) { kind = rng.below(4) }
    term = Term { coefficient: rng.between(1, 6), exponents: [n * step, 0, 0] }
    if kind != 0 { left.push(term) }
    if kind != 1 {
      right.push(if kind == 2 { term } else { Term { ..term, coefficient: 3 } })
    }
  }

  ring = ring_of(prime, 3)
  (a, b) = (Model.of(prime, left), Model.of(prime, right))
  expect a.add(b).matches(ring.polynomial(left).add(ring.polynomial(right)))
  expect a.add(b.scale(-1)).matches(ring.polynomial(left).subtract(ring.polynomial(right)))
  expect a.scale(5).matches(ring.polynomial(left).scale(5))
}

test "sums with long runs agree with the model" (seed: Int, size: u16) {
  check_runs(seed, each(7, largest_prime), size % 1000, each(1, 1 << 16, 1 << 40))
}

test "a sum of several parts agrees with the model" { check_runs(1, 7, 48_000, 1) }
