import packed_poly { Ring, Term }
import random
import /test/support/moduli { largest_prime }
import ./model { Model }
import ./samples { Sampler, ring_of }

test "products agree with the model" (seed: Int) {
  var sampler = Sampler.new(seed)
  (a, b) = (sampler.next(20), sampler.next(20))
  expect a.model.multiply(b.model).matches(a.polynomial.multiply(b.polynomial))
}

test "products agree with the model in each size of heap" (seed: Int, rows: u8) {
  var sampler = Sampler.new(seed)
  (a, b) = (sampler.sum_of(rows % 90, 12), sampler.sum_of(90, 12))
  expect a.model.multiply(b.model).matches(a.polynomial.multiply(b.polynomial))
}

test "terms that cancel are left out" {
  ring = Ring.new(7, ["x", "y"])
  expect "{ring.parse("x - y").multiply(ring.parse("x^2 + x*y + y^2"))}" == "x^3 - y^3"
  expect ring.parse("x - y").multiply(ring.constant(0)) == ring.constant(0)
}

test "an exponent doesn't spill at the edge of a field of any width" {
  variables = each(1, 2, 3, 4, 5, 6, 7, 8, 9, 11, 15, 20, 31, 32, 64)
  ring = ring_of(7, variables)
  for variable in [0, variables / 2, variables - 1] {
    for bits in 1..63 {
      full = power_of(variable, (1 << bits) - 1, variables)
      for exponent in [1, (1 << bits) - 1, 1 << bits] {
        product = ring.polynomial([full])
          .multiply(ring.polynomial([power_of(variable, exponent, variables)]))
        expect product.terms() == [power_of(variable, (1 << bits) - 1 + exponent, variables)]
      }
    }
  }
}

fn power_of(variable: Int, exponent: Int, variables: Size) -> Term {
  Term {
    coefficient: 1,
    exponents: List.filled_by(variables, at => if at == variable { exponent } else { 0 }),
  }
}

test "a product is refused if its degree isn't an Int, or its rings differ" {
  ring = Ring.new(7, ["x", "y"])
  highest = ring.parse("x^9223372036854775807")
  expect highest.multiply(ring.variable("y")) fails :degree_too_large
  expect highest.multiply(ring.constant(2)) == highest.scale(2)
  expect highest.multiply(Ring.new(5, ["x", "y"]).constant(1)) fails :different_rings
}

test "a dense product adds up many of the largest coefficients" {
  terms = List.filled_by(150, n => Term { coefficient: -1, exponents: [n] })
  f = ring_of(largest_prime, 1).polynomial(terms)
  model = Model.of(largest_prime, terms)
  expect model.multiply(model).matches(f.multiply(f))
}

test "a factor of several pages is read correctly, whether or not it has to widen" {
  ring = ring_of(65_537, 2)
  size = each(20_000, 40_000)
  long = List.filled_by(size, n => Term { coefficient: n, exponents: [n % 100, n / 100] })
  short = [power_of(0, each(1, 1 << 25, 1 << 40), 2), power_of(1, 1, 2)]
  expected = Model.of(65_537, long).multiply(Model.of(65_537, short))
  expect expected.matches(ring.polynomial(long).multiply(ring.polynomial(short)))
}

// With the last steps, the degree alone is too wide for a node, and every comparison is a tie.
test "a product of several bands agrees with the model" {
  steps: List<Int> = each([5, 7], [3, 1000, 0, 70_000], [1 << 50, (1 << 50) + 1])
  var sampler = Sampler.with_steps(each(3, largest_prime), steps)
  (a, b) = (sampler.sum_of(400, 25), sampler.sum_of(450, 25))
  expect a.polynomial.term_count() * b.polynomial.term_count() > 1 << 15
  expect a.model.multiply(b.model).matches(a.polynomial.multiply(b.polynomial))
}

// Exponents that are close together, or close multiples of a power of two, make blocks.
test "products of blocks agree with the model" (seed: Int) {
  var sampler = Sampler.crowded(seed)
  (a, b) = (sampler.crowd(100), sampler.crowd(150))
  expect a.model.multiply(b.model).matches(a.polynomial.multiply(b.polynomial))
}

// Returns a sum of the first `count` powers, with coefficients that are all near the largest.
fn dense_terms(prime: Int, count: Int, edit rng: random.Rng) -> List<Term> {
  List.filled_by(count, n => Term {
    coefficient: prime / 2 - rng.below(prime / 16),
    exponents: [n],
  })
}

// The primes need one, two and three limbs. The middle ones are either side of where one isn't
// enough.
test "products of tiles are exact" {
  prime = each(65_521, 4_194_301, 5_000_011, 2_147_483_647, largest_prime)
  var rng = random.new(1)
  (a, b) = (dense_terms(prime, 2000, edit rng), dense_terms(prime, 2003, edit rng))
  var expected = List.filled_by(a.size + b.size, n => Term { coefficient: 0, exponents: [n] })
  for i, left in a {
    for j, right in b {
      edit total = expected[i + j].coefficient
      total = Int((total + i128(left.coefficient) * right.coefficient) % prime)
    }
  }

  ring = ring_of(prime, 1)
  expect ring.polynomial(a).multiply(ring.polynomial(b)) == ring.polynomial(expected)
}

test "products of tiles with gaps agree with the model" {
  (variables, highest) = each((2, 24), (3, 7))
  var sampler = Sampler.with_steps(65_521, List.filled(variables, 1))
  (a, b) = (sampler.sum_of(1500, highest), sampler.sum_of(1800, highest))
  expect a.model.multiply(b.model).matches(a.polynomial.multiply(b.polynomial))
}
