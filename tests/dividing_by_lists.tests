import packed_poly { ListDivision, Polynomial, Ring }
import /test/support/moduli { largest_prime }
import ./model { Model, divides }
import ./samples { Sample, Sampler }

// The quotients come first, and then the remainder.
fn divided(dividend: Str, divisors: [Str]) -> Text {
  ring = Ring.new(101, ["x", "y"])
  division = ring.parse(dividend).divide_by_list(divisors.map(text => ring.parse(text)))
  "{division.quotients.map(quotient => "{quotient}").join(", ")}; {division.remainder}"
}

test divided {
  "x^2*y + x*y^2 + y^2", ["x*y - 1", "y^2 - 1"]   => "x + y, 1; x + y + 1"
  "x^2*y + x*y^2 + y^2", ["y^2 - 1", "x*y - 1"]   => "x + 1, x; 2*x + 1"
  "x^2*y + x*y^2 + y^2", ["2*x*y - 2", "x*y - 1"] => "-50*x - 50*y, 0; y^2 + x + y"
  "x^2 + y", []                                   => "; x^2 + y"
  "0", ["x", "2"]                                 => "0, 0; 0"
  "x^2 + y + 1", ["y", "2", "x"]                  => "1, -50*x^2 - 50, 0; 0"
  // A divisor may be too wide for the dividend's fields, and a quotient may need narrower ones.
  "x^2 + y", ["x^9000000000", "x - 1", "y^9000000000", "y - 1"] => "0, x + 1, 0, 1; 2"
  "x^2 + y", ["x^9000000000", "x - 1"]            => "0, x + 1; y + 1"
  "x^9223372036854775807 + y", ["x^9223372036854775806 - y", "y - 1"] => "x, x + 1; x + 1"
}

test "a zero anywhere in the list fails, but another ring fails first" {
  ring = Ring.new(101, ["x", "y"])
  (f, zero) = (ring.parse(each("x^2*y + x*y^2 + y^2", "0")), ring.constant(0))
  expect f.divide_by_list([ring.parse("x*y - 1"), zero]) fails :division_by_zero
  expect f.divide_by_list([zero, ring.constant(1)]) fails :division_by_zero

  foreign = Ring.new(101, ["y", "x"]).constant(each(0, 1))
  expect f.divide_by_list([foreign]) fails :different_rings
  expect f.divide_by_list([zero, foreign]) fails :different_rings
  expect f.divide_by_list([foreign, zero]) fails :different_rings
}

fn check_rules(dividend: Polynomial, divisors: [Polynomial], division: ListDivision) {
  expect division.quotients.size == divisors.size

  var total = copy division.remainder
  for at, divisor in divisors {
    total = total.add(division.quotients[at].multiply(divisor))
    leading = divisor.term(0) else panic("no divisor is zero")
    expect not division.remainder.terms().any(term => divides(leading, term))
  }

  expect total == dividend
}

test "the answer is the model's, adds up to the original, and has a reduced remainder" (seed: Int) {
  var sampler = if seed % 2 == 0 { Sampler.new(seed) } else { Sampler.crowded(seed) }
  var samples = List<Sample>(), dividend = sampler.next(8).polynomial
  for _ in 0..seed.floor_mod(5) {
    sample = sampler.next(4)
    if sample.polynomial.is_zero() { continue }
    dividend = dividend.add(sample.polynomial.multiply(sampler.next(3).polynomial))
    samples.push(sample)
  }

  divisors = samples.map(sample => sample.polynomial)
  division = dividend.divide_by_list(divisors)
  check_rules(dividend, divisors, division)

  model = Model.of(sampler.ring.prime(), dividend.terms())
  (quotients, remainder) = model.divide(samples.map(sample => sample.model))
  expect remainder.matches(division.remainder)
  for at, quotient in quotients { expect quotient.matches(division.quotients[at]) }
}

test "a list of one gives the answer of plain division" (seed: Int) {
  var sampler = Sampler.new(seed)
  (a, b, c) = (sampler.next(10).polynomial, sampler.next(6).polynomial, sampler.next(10).polynomial)
  if b.is_zero() { return }
  dividend = a.multiply(b).add(c)
  plain = dividend.divide(b)
  expect dividend.divide_by_list([b])
    == ListDivision { quotients: [plain.quotient], remainder: plain.remainder }
}

test "a dividend, quotients and a remainder of several pages keep the rules" {
  ring = Ring.new(each(65_521, largest_prime), ["w", "x", "y", "z"])
  dividend = ring.parse("3 + w + x + y + z").power(22).multiply(ring.parse(each("1", "z^5000")))
  divisors = ["2*w^9 - x*y + 1", "x^3*y^3 + z - 2", "w*y^7 - w"].map(text => ring.parse(text))
  check_rules(dividend, divisors, dividend.divide_by_list(divisors))
}
