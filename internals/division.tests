// Each method is called by name here, so it's tested wherever the thresholds that choose it are.

import packed_poly { Ring }
import /test/support/moduli { largest_prime }
import ../tests/model { Model }
import ../tests/packing { packed, unpacked }
import ../tests/samples { Sampler }
import ./dense_quotient
import ./multiples { multiples_in }
import ./quotient
import ./strip_quotient

type Method = chosen | short | long | subtraction | hashed | table | narrow_strips | wide_strips

// Returns none if the method can't do this division at all.
fn Method.divide(self, dividend: Terms, divisor: Terms, prime: Modulus) -> (Terms, Terms)? {
  layout = dividend.layout
  match self {
    :chosen => divide(dividend, divisor, prime)
    :short => {
      if layout.words > 1 or not 2 <= divisor.size <= short_division.most_terms { return none }
      short_division.divide(dividend, divisor, prime)
    }
    :long => long_division.divide(dividend, divisor, prime)
    :subtraction => short_quotient.divide(dividend, divisor, prime)
    :hashed => with_room(0, dividend, divisor, prime)
    :table => {
      (given, room) =
        (multiples_in(dividend, divisor, prime).flat(layout), dense_quotient.most_slots)
      if given.keys.is_empty() { return none }
      _ = try dense_quotient.Numbering.of(given.keys, divisor.flat(layout).keys, layout, room)
      with_room(room, dividend, divisor, prime)
    }
    :narrow_strips | :wide_strips => {
      bits = if self is :narrow_strips { 2 } else { 7 }
      two_steps.divide(dividend, divisor, prime, step => {
        strip_quotient.find_with(step.multiples, divisor, prime, Int.max_value(), _ => bits)
      })
    }
  }
}

// Finds the quotient term by term, with a table of at most this many slots.
fn with_room(room: Size, dividend: Terms, divisor: Terms, prime: Modulus) -> (Terms, Terms)? {
  two_steps.divide(dividend, divisor, prime, step => {
    quotient.find(step.multiples, divisor, room, prime)
  })
}

// Checks the spec's two rules on the answer, and that every method gives it. Returns the methods
// that couldn't be used.
fn check_methods(dividend: Model, divisor: Model) -> List<Method> {
  (prime, leading) = (dividend.prime, divisor.terms()[0].exponents)
  (a, b) = (packed(dividend, leading.size), packed(divisor, leading.size))
  answer = divide(a, b, u64(prime))
  (found, rest) = (unpacked(answer.0, prime), unpacked(answer.1, prime))
  expect found.multiply(divisor).add(rest) == dividend
  for exponents, _ in rest.coefficients {
    expect any at in 0..leading.size { exponents[at] < leading[at] }
  }

  expected = (packed(found, leading.size), packed(rest, leading.size))
  var unused = List<Method>()
  for method in Method.all {
    match method.divide(a, b, u64(prime)) {
      some(other) => { expect other == expected }
      none => unused.push(method)
    }
  }

  unused
}

test "every method gives the right quotient and remainder" (seed: Int) {
  var sampler = if seed % 2 == 0 { Sampler.new(seed) } else { Sampler.crowded(seed) }
  divisor = sampler.sum_of(each(1, 3, 8, 20, 130), 4).model
  dividend = divisor.multiply(sampler.next(25).model).add(sampler.next(20).model)
  if divisor.terms() is [leading, ..]
      and dividend.terms() is [first, ..]
      and first.exponents.sum() >= leading.exponents.sum() {
    expect not check_methods(dividend, divisor).has(:long)
  }
}

// Reads a polynomial in x, y and z, which have some unused variables between them.
fn model_of(text: Str, exponent: Int, prime: Int, unused: Size) -> Model {
  var names = List.filled_by(unused, at => "unused{at}")
  names.insert(0, "x")
  names.insert(unused / 2 + 1, "y")
  names.push("z")
  Model.of(prime, Ring.new(prime, names.map(name => name[..])).parse(text).power(exponent).terms())
}

test "no method is left out, with keys of one, two or many words" {
  (prime, unused) = (each(7, 65_521, largest_prime), each(0, 20, 60))
  dividend = model_of("x + 2*y - z + 3", 4, prime, unused)
  divisor = model_of(each("3*x*z + y", "2*y^2 + y*z - z^2 + x + y + z + 5"), 1, prime, unused)
  expect check_methods(dividend, divisor) == [Method.short].first_items(unused)
}

test "a long quotient is right by every method, whether or not its old terms can be dropped" {
  (prime, unused) = (each(65_521, largest_prime), each(0, 4))
  dividend = model_of("x^20000 + 3*x^9000 + x", 1, prime, unused)
  divisor = model_of(each("2*x^2 + x - 3", "x^5000 - 2*x^4999 + 3"), 1, prime, unused)
  expect check_methods(dividend, divisor) == [Method.short].first_items(unused) + [:subtraction]
}

test "a quotient is right by every method when its exponents outgrow the dividend's" {
  prime = each(65_521, largest_prime)
  dividend = model_of("x^40 + 2*x^3*z^20", 1, prime, 0)
  expect check_methods(dividend, model_of("x + 2*y - z + 3", 3, prime, 0)) == [:short, :subtraction]
}
