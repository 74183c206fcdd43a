import packed_poly { Ring }
import /test/support/moduli { largest_prime }
import ./samples { Sampler }

type Exponent = Int where 0 <= it <= 10

test "powers agree with the model" (seed: Int, exponent: Exponent) {
  var sampler = Sampler.new(seed)
  a = sampler.next(4)
  expected = a.model.power(exponent, sampler.ring.variables().size)
  expect expected.matches(a.polynomial.power(exponent))
}

test "a power that's too long to square is still right" {
  ring = Ring.new(65_537, ["w", "x", "y", "z"])
  base = ring.parse("w^2 + 2*w*x + 3*x^3 + 4*y + 5*y*z + 6*z^2 + 7")
  var expected = ring.constant(1)
  for exponent in 0..=10 {
    expect base.power(exponent) == expected
    expected = expected.multiply(base)
  }
}

fn raised(base: Str, exponent: Int) -> Text {
  "{Ring.new(3, ["x", "y"]).parse(base).power(exponent)}"
}

test raised {
  "0", 0                => "1"
  "0", Int.max_value()  => "0"
  "-x", Int.max_value() => "-x^9223372036854775807"
  "x + y", 4            => "x^4 + x^3*y + x*y^3 + y^4"
  "x - 1", 3.pow(39)    => "x^4052555153018976267 - 1"
}

test "a negative power is refused, and so is one whose degree isn't an Int" {
  f = Ring.new(7, ["x", "y"]).parse("x*y + 1")
  expect f.power(-1) fails :negative_exponent
  expect f.power(1 << 62) fails :degree_too_large
}

test "a power of a sum whose terms never meet is repeated multiplication" {
  ring = Ring.new(each(13, largest_prime), ["a", "b", "c", "d", "e", "f", "g", "h"])
  base = ring.parse(
    each("1 + a + 2*b + 3*c - d + e + f + 5*g + h", "h^900 + a*b + b^2 + 2*b*d + b*g - c*h")
  )
  var expected = ring.constant(1)
  for exponent in 0..=10 {
    expect base.power(exponent) == expected
    expected = expected.multiply(base)
  }
}

// Returns the answer modulo 2^61 - 1, or the reason that there's none.
fn raised_high(base: Str, exponent: Int) -> Text {
  f = Ring.new((1 << 61) - 1, ["x"]).parse(base)
  "{f.power(exponent)}" catch problem { "{problem}" }
}

test raised_high {
  "x^2 + 2*x + 1", 1 << 60           => "the power is too long to work out"
  "x + 1", 1 << 40                   => "the power is too long to work out"
  "x + 1", (1 << 61) - 1 + (1 << 40) => "the power is too long to work out"
  "x + 1", -(1 << 40)                => "an exponent can't be negative"
  "0", 1 << 60                       => "0"
  "x^8 + 1", 1 << 60                 => "a term's total degree would be over 2^63 - 1"
  "x + 1", 1 << 61                   => "x^2305843009213693952 + x^2305843009213693951 + x + 1"
  "-x", 1 << 60                      => "x^1152921504606846976"
}

test "an exponent of 2^40 or more is fine if its digits are small" {
  prime = each(2, (1 << 40) - 87, (1 << 40) + 15)
  (ring, exponent) = (Ring.new(prime, ["x"]), if prime == 2 { 1 << 40 } else { 2 * prime })
  expected = ring.parse("x^{exponent} + 2*x^{exponent / 2} + 1")
  expect ring.parse("x + 1").power(exponent) == expected
}
