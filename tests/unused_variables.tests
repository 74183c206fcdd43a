// A ring's unused variables decide how wide the fields are, and where in a word each one falls.

import packed_poly { Division, Polynomial, Ring, Term }
import random { Rng }
import tasks
import /test/support/moduli { largest_prime }
import ../internals/layout { Layout }
import ./model { Model }
import ./samples { Sample, ring_of }

// Returns every list of exponents that add up to at most `degree`.
fn all_exponents(variables: Size, degree: Int) -> List<List<Int>> {
  if variables == 0 { return [List<Int>()] }

  var all = List<List<Int>>()
  for last in 0..=degree {
    for others in all_exponents(variables - 1, degree - last) { all.push(others + [last]) }
  }

  all
}

// Returns a polynomial that has every term up to the lowest degree that makes `fewest_terms`. Its
// exponents are then doubled until its degree has at least `bits` bits.
fn dense(ring: Ring, fewest_terms: Int, bits: Int, edit rng: Rng) -> Sample {
  var degree = 1
  while all_exponents(ring.variables().size, degree).size < fewest_terms { degree += 1 }

  twos = max(0, bits - u64(degree).bit_width())
  terms = all_exponents(ring.variables().size, degree).map(exponents => Term {
    coefficient: rng.between(1, ring.prime() - 1),
    exponents: exponents.map(exponent => exponent << twos),
  })

  Sample { polynomial: ring.polynomial(terms), model: Model.of(ring.prime(), terms) }
}

// Returns the ring with `size` variables in all. Its last one moves to `last`, and the others move
// to random places before that.
fn pad(ring: Ring, size: Size, last: Size, edit rng: Rng) -> Ring {
  var names = copy ring.variables()
  while names.size <= last { names.insert(rng.below(names.size), "unused{names.size}") }
  while names.size < size { names.push("unused{names.size}") }
  Ring.new(ring.prime(), names.map(name => name[..]))
}

// Pads a ring to each size up to 36. Its last variable goes to a random place, and also to the top
// of a word in keys of this degree, where a field has no bits to spare above it.
fn padded_rings(ring: Ring, degree: Int, edit rng: Rng) -> List<Ring> {
  used = ring.variables().size
  var rings = List<Ring>()
  for size in used..=36 {
    rings.push(pad(ring, size, rng.between(used - 1, size - 1), edit rng))
    top = used.round_up(Layout.new(size, degree).format.count) - 1
    if top < size { rings.push(pad(ring, size, top, edit rng)) }
  }

  rings
}

// Text doesn't mention unused variables, so it's the same in every ring.
fn text_of(model: Model, ring: Ring) -> Text { "{ring.polynomial(model.terms())}" }

fn degree_of(model: Model) -> Int { model.terms()[0].exponents.sum() }

fn either_prime(edit rng: Rng) -> Int {
  if rng.chance(0.5) { 32_003 } else { largest_prime }
}

// These are the bits that fields of each width have below their guards.
const field_bits: [Int] = [3, 4, 5, 6, 7, 8, 9, 11, 15, 20, 31, 63]

test "a dense product that fills its fields is right in any ring" {
  (used, bits) = (each(1, 2, 3, 4, 6), each(field_bits))
  var rng = random.new(100 * used + bits)
  ring = ring_of(either_prime(edit rng), used)
  (a, b) = (dense(ring, 70, bits - 1, edit rng), dense(ring, 80, bits - 1, edit rng))
  (left, right) = ("{a.polynomial}", "{b.polynomial}")
  model = a.model.multiply(b.model)
  product = text_of(model, ring)
  for padded in padded_rings(ring, degree_of(model), edit rng) {
    expect "{padded.parse(left).multiply(padded.parse(right))}" == product
  }
}

test "a dense divisor that fills its fields leaves the right quotient and remainder in any ring" {
  (used, bits) = (each(1, 2, 3, 4, 6), min(each(field_bits), 59))
  var rng = random.new(100 * used + bits)
  ring = ring_of(either_prime(edit rng), used)

  // The quotient's degree is higher still, so the dividend is much longer than the divisor.
  (a, b) = (dense(ring, 8, bits + 3, edit rng), dense(ring, 70, bits, edit rng))
  (quotient, divisor) = ("{a.polynomial}", "{b.polynomial}")
  model = a.model.multiply(b.model)
  product = text_of(model, ring)
  for padded in padded_rings(ring, degree_of(model), edit rng) {
    division = padded.parse("{product} + x0 + 5").divide(padded.parse(divisor))
    expect "{division.quotient}" == quotient and "{division.remainder}" == "x0 + 5"
  }
}

// These are all the terms up to the degrees 127, 31 and 7.
test "a substitution in a long polynomial that fills its fields is right in any ring" {
  (used, terms) = each((2, 8256), (3, 5984), (8, 6435))
  var rng = random.new(used)
  ring = ring_of(either_prime(edit rng), used)
  (a, value) = (dense(ring, terms, 0, edit rng), each("3", "2*x1", "x0 + 1"))
  text = "{a.polynomial}"
  replaced = text_of(a.model.substitute(0, Model.of(ring.prime(), ring.parse(value).terms())), ring)
  for padded in padded_rings(ring, degree_of(a.model), edit rng) {
    expect "{padded.parse(text).substitute("x0", padded.parse(value))}" == replaced
  }
}

test "each operation is right in a ring of random size" (seed: Int) {
  var rng = random.new(seed)
  ring = ring_of(either_prime(edit rng), rng.between(1, 7))
  bits = field_bits[rng.below(field_bits.size)] - 1
  a = dense(ring, rng.between(2, 120), bits, edit rng)
  b = dense(ring, 70, bits, edit rng)

  last = ring.variables().size - 1 + rng.below(64)
  padded = pad(ring, last + 1 + rng.below(64), last, edit rng)
  (f, g) = (padded.parse("{a.polynomial}"), padded.parse("{b.polynomial}"))
  expect "{f.add(g)}" == text_of(a.model.add(b.model), ring)
  expect "{f.multiply(g)}" == text_of(a.model.multiply(b.model), ring)
  expect f.multiply(g).divide(g) == Division { quotient: f, remainder: padded.constant(0) }
  expect "{f.power(2)}" == text_of(a.model.multiply(a.model), ring)
  expect "{f.derivative("x0")}" == text_of(a.model.derivative(0), ring)
  expect f.evaluate(padded.variables().map(_ => 3))
    == a.model.evaluate(ring.variables().map(_ => 3))
}

test "working space stays in proportion to the answer among thousands of variables" (seed: Int) {
  var rng = random.new(seed)
  ring = ring_of(either_prime(edit rng), rng.between(1, 3))
  stride = rng.between(1, 60)
  a = dense(ring, 70, 0, edit rng).polynomial.substitute("x0", ring.parse("x0^{stride}"))
  square = a.multiply(a)

  size = rng.between(4000, 6000)
  f = pad(ring, size, rng.between(2, size - 1), edit rng).parse("{a}")
  degree = square.degree() else panic("the square isn't zero")
  bytes = 8 * Layout.new(size, degree).words * square.term_count()
  limits = tasks.Limits { memory: 8 * bytes }
  product = tasks.isolated(limits: limits, () => f.multiply(f))
  expect "{product}" == "{square}"
  expect tasks.isolated(limits: limits, () => product.divide(f)).quotient == f
}

fn numbered_ring(variables: Size) -> Ring {
  names = List.filled_by(variables, at => "x{at + 1}")
  Ring.new(32_003, names.map(name => name[..]))
}

fn size_and_value(f: Polynomial) -> (Int, Int) {
  (f.term_count(), f.evaluate(f.ring.variables().map(_ => 1)))
}

test "a product in six of 24 variables" {
  s = numbered_ring(24).parse("1 + x11 + x12 + x13 + x14 + x15 + x16")
  product = s.power(3).multiply(s.power(3))
  expect product == s.power(6) and size_and_value(product) == (924, 21_640)
  expect "{product}".starts_with("x11^6 + 6*x11^5*x12 + 6*x11^5*x13")
}

test "a quotient in six of 24 variables" {
  ring = numbered_ring(24)
  s = ring.parse("1 + x11 + x12 + x13 + x14 + x15 + x16")
  remainder = ring.parse(each("0", "x1 + 5"))
  division = s.power(6).add(remainder).divide(s.power(3))
  expect division == Division { quotient: s.power(3), remainder }
  expect size_and_value(division.quotient) == (84, 343)
}

test "a quotient in one of 7 variables" {
  ring = numbered_ring(7)
  s = ring.parse("x1 + 1")
  division = s.power(700).divide(s.power(70))
  expect division == Division { quotient: s.power(630), remainder: ring.constant(0) }
  expect size_and_value(division.quotient) == (631, 2829)
  expect "{division.quotient}".starts_with("x1^630 + 630*x1^629 + 6117*x1^628")
}

test "a product in three of 14 variables" {
  s = numbered_ring(14).parse("1 + x6 + x7 + x8")
  product = s.power(35).multiply(s.power(35))
  expect product == s.power(70) and size_and_value(product) == (62_196, 10_560)
  expect "{product}".starts_with("x6^70 + 70*x6^69*x7 + 70*x6^69*x8")
}

test "a substitution in three of 14 variables" {
  ring = numbered_ring(14)
  shifted = ring.parse("1 + x6 + x7 + x8").power(70).substitute("x6", ring.parse("x6 + 1"))
  expect shifted == ring.parse("2 + x6 + x7 + x8").power(70)
  expect size_and_value(shifted) == (62_196, 17_359)
  expect "{shifted}".ends_with("15603*x7 + 15603*x8 + 13247")
}

// The product takes under 3 MB.
test "a product in one of 10,000 variables fits in 32 MB" {
  s = numbered_ring(10_000).parse("1 + x11^57")
  limits = tasks.Limits { memory: 32 << 20 }
  expect tasks.isolated(limits: limits, () => s.power(70).multiply(s.power(70))) == s.power(140)
}
