import packed_poly { Division, Polynomial, Ring, Term }
import tasks
import /test/support/moduli { largest_prime }
import ./model { Model }
import ./samples { Sampler }

fn model_of(polynomial: Polynomial) -> Model {
  Model.of(polynomial.ring.prime(), polynomial.terms())
}

// Only one quotient and remainder pass this, so there's no need for the model to divide.
fn check_division(dividend: Polynomial, divisor: Polynomial) {
  leading = divisor.term(0) else {
    expect dividend.divide(divisor) fails :division_by_zero
    return
  }

  Division { quotient, remainder } = dividend.divide(divisor)
  expect model_of(quotient).multiply(model_of(divisor)).add(model_of(remainder)).matches(dividend)
  for term in remainder.terms() {
    expect any at in 0..term.exponents.size { term.exponents[at] < leading.exponents[at] }
  }

  expect model_of(quotient).matches(quotient) and model_of(remainder).matches(remainder)
}

test "quotient times divisor plus remainder is the original, and the remainder is reduced" (
  seed: Int,
) {
  var sampler = Sampler.new(seed)
  (a, b, c) = (sampler.next(10).polynomial, sampler.next(6).polynomial, sampler.next(10).polynomial)
  check_division(a, b)
  check_division(a.multiply(b).add(c), b)
}

test "dividing a product by one factor gives the other" (seed: Int) {
  var sampler = Sampler.new(seed)
  (a, b) = (sampler.next(20).polynomial, sampler.next(20).polynomial)
  if b.is_zero() { return }
  expect a.multiply(b).divide(b) == Division { quotient: a, remainder: sampler.ring.constant(0) }
}

fn divided(dividend: Str, divisor: Str) -> Text {
  ring = Ring.new(101, ["x", "y"])
  Division { quotient, remainder } = ring.parse(dividend).divide(ring.parse(divisor))
  "{quotient}; {remainder}"
}

test divided {
  "x^2*y + x*y^2 + y^2", "x*y - 1" => "x + y; y^2 + x + y"
  "x^3 - y^3", "x - y"             => "x^2 + x*y + y^2; 0"
  "x + 1", "y^2"                   => "0; x + 1"
  "0", "x"                         => "0; 0"
  "4*x + 1", "2"                   => "2*x - 50; 0"
  // The larger key isn't always a multiple of the smaller.
  "x^9 + y", "y"                   => "1; x^9"
  "x^9223372036854775807 + y", "x^9223372036854775806 - y" => "x; x*y + y"
}

test "a quotient of several pages is read back as it grows" {
  ring = Ring.new(65_537, ["x"])
  terms = List.filled_by(40_000, n => Term { coefficient: 1, exponents: [n] })
  division = ring.parse("x^40000").divide(ring.parse("x - 1"))
  expect division == Division { quotient: ring.polynomial(terms), remainder: ring.constant(1) }
}

test "a divisor from another ring is refused" {
  expect Ring.new(7, ["x"])
    .constant(1)
    .divide(Ring.new(5, ["x"]).constant(1)) fails :different_rings
}

test "a long divisor leaves the right remainder, whether its terms are sparse or crowded" (
  seed: Int,
) {
  var sampler = if seed % 2 == 0 { Sampler.new(seed) } else { Sampler.crowded(seed) }
  (a, b, c) = (sampler.sum_of(50, 5), sampler.sum_of(each(15, 120), 4), sampler.sum_of(20, 5))
  check_division(a.polynomial.multiply(b.polynomial).add(c.polynomial), b.polynomial)
}

test "a remainder of several bands is right" {
  steps: List<Int> = each([1, 1, 1], [5, 7, 3], [1 << 50, (1 << 50) + 1, 1 << 50])
  var sampler = Sampler.with_steps(each(65_521, largest_prime), steps)
  (a, b, c) = (sampler.sum_of(300, 8), sampler.sum_of(400, 8), sampler.sum_of(50, 8))
  check_division(a.polynomial.multiply(b.polynomial).add(c.polynomial), b.polynomial)
}

test "a dense quotient is right, even where the divisor has terms that are far below its first" {
  ring = Ring.new(each(65_521, largest_prime), ["x", "y", "z"])
  dense = ring.parse("1 + 2*x - y + 3*z").power(12)
  divisor =
    dense.multiply(ring.parse(each("1", "x^4000000000000000000"))).add(ring.parse("y + z^2"))
  check_division(divisor.multiply(dense).add(ring.parse("x^9*y + z")), divisor)
}

test "a long quotient's products are all subtracted, whatever the divisor's length" {
  ring = Ring.new(each(65_521, largest_prime), ["w", "x", "y", "z"])
  terms = ring.parse("1 + w - x + 2*y + z").power(2).terms()
  divisor = ring.polynomial(terms.last_items(each(1, 2, 5, 6, 9, 10)))
  check_division(ring.parse("3 + w + x + y + z").power(18), divisor)
}

test "a long divisor's quotient is right, whether or not it's as short as it looks" {
  ring = Ring.new(65_537, ["x", "y"])
  divisor = ring.parse("x + 2").power(1100)
  product = divisor.multiply(ring.parse("x - 3").power(each(0, 15, 16, 17)))
  check_division(product.add(ring.parse(each("y", "y^3000000"))), divisor)
}

test "a long dividend is its own remainder if the leading term divides none of its terms" {
  ring = Ring.new(101, ["x", "y", "z"])
  check_division(ring.parse("y + z + 1").power(20), ring.parse("x + y + 1").power(4))
}

test "a dense quotient has terms that the dividend lacks, and lacks some that it has" {
  ring = Ring.new(each(31, largest_prime), ["x", "y", "z"])
  terms = ring.parse("5 + x + y + z").power(24).terms().filter(term => term.exponents[1] != 3)
  check_division(ring.polynomial(terms), ring.parse("1 + 2*x - y + 3*z").power(12))
}

test "one term divided by a dense divisor has a long, dense quotient" {
  ring = Ring.new(each(2, largest_prime), ["x"])
  divisor = ring.parse("x + 3").power(255).add(ring.parse("x^100"))
  dividend = ring.parse("x^20000")
  Division { quotient, remainder } = dividend.divide(divisor)
  expect quotient.multiply(divisor).add(remainder) == dividend and (remainder.degree() else 0) < 255
}

// The product with the divisor's constant lies in the same box as the rest. By itself it would have
// a quotient of over a billion terms.
test "a stray in the divisor doesn't send a division after a huge quotient that cancels" {
  ring = Ring.new(32_003, ["x", "y"])
  quotient = ring.parse("x^50000").divide(ring.parse("x - 2")).quotient
  divisor = ring.parse("x + y + 1").power(14).multiply(ring.parse("x^1000")).add(ring.constant(1))
  dividend = quotient.multiply(divisor)
  limits = tasks.Limits { cpu: :total(10s), memory: 200 << 20 }
  expect tasks.isolated(limits: limits, () => dividend.divide(divisor).quotient) == quotient
}
