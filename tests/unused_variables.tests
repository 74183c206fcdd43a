// A ring's unused variables decide how wide the fields are, and where in a word each one falls.

import packed_poly { Division, Polynomial, Ring }

fn numbered_ring(variables: Size) -> Ring {
  names = List.filled_by(variables, at => "x{at + 1}")
  Ring.new(32_003, names.map(name => name[..]))
}

fn size_and_value(f: Polynomial) -> (Int, Int) {
  (f.term_count(), f.evaluate(f.ring.variables().map(_ => 1)))
}

test "a product in six of 24 variables" {
  s = numbered_ring(24).parse("1 + x11 + x12 + x13 + x14 + x15 + x16")
  product = s.power(3).multiply(s.power(3))
  expect product == s.power(6) and size_and_value(product) == (924, 21_640)
  expect "{product}".starts_with("x11^6 + 6*x11^5*x12 + 6*x11^5*x13")
}

test "a quotient in six of 24 variables" {
  ring = numbered_ring(24)
  s = ring.parse("1 + x11 + x12 + x13 + x14 + x15 + x16")
  remainder = ring.parse(each("0", "x1 + 5"))
  division = s.power(6).add(remainder).divide(s.power(3))
  expect division == Division { quotient: s.power(3), remainder }
  expect size_and_value(division.quotient) == (84, 343)
}

test "a quotient in one of 7 variables" {
  ring = numbered_ring(7)
  s = ring.parse("x1 + 1")
  division = s.power(700).divide(s.power(70))
  expect division == Division { quotient: s.power(630), remainder: ring.constant(0) }
  expect size_and_value(division.quotient) == (631, 2829)
  expect "{division.quotient}".starts_with("x1^630 + 630*x1^629 + 6117*x1^628")
}

test "a product in three of 14 variables" {
  s = numbered_ring(14).parse("1 + x6 + x7 + x8")
  product = s.power(35).multiply(s.power(35))
  expect product == s.power(70) and size_and_value(product) == (62_196, 10_560)
  expect "{product}".starts_with("x6^70 + 70*x6^69*x7 + 70*x6^69*x8")
}

test "a substitution in three of 14 variables" {
  ring = numbered_ring(14)
  shifted = ring.parse("1 + x6 + x7 + x8").power(70).substitute("x6", ring.parse("x6 + 1"))
  expect shifted == ring.parse("2 + x6 + x7 + x8").power(70)
  expect size_and_value(shifted) == (62_196, 17_359)
  expect "{shifted}".ends_with("15603*x7 + 15603*x8 + 13247")
}
