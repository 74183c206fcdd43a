// Each operation reaches a degree that just fills a field, or is just too large for it.

import packed_poly { Ring, Term }
import ./model { Model }
import ./samples { ring_of }

const prime = 32_003

// Each of these numbers of variables fills one word, whose fields have this many bits for a value.
const full_words: [(Size, Int)] = [
  (1, 31),
  (2, 20),
  (3, 15),
  (4, 11),
  (5, 9),
  (6, 8),
  (7, 7),
  (8, 6),
  (9, 5),
  (11, 4),
  (15, 3),
  (20, 2),
  (31, 1),
]

// Returns the sum of some powers of the ring's last variable.
fn powers_of_last(ring: Ring, exponents: [Int]) -> Model {
  Model.of(prime, exponents.map(exponent => Term {
    coefficient: 1,
    exponents: List.filled(ring.variables().size - 1, 0) + [exponent],
  }))
}

test "a short polynomial's exponents don't spill at the edge of a field" {
  (variables, bits) = each(full_words)
  (ring, last) = (ring_of(prime, variables), "x{variables - 1}")
  degree = (1 << bits) + each(-1, 0, 1)
  expected = powers_of_last(ring, [1, degree, 0, 0, 0])

  // The parser remembers the first term, and meets it again as the factor that reaches the edge.
  f = ring.parse("{last} + {last}^{degree - 1}*{last} + 1 + 1 + 1")
  expect expected.matches(f)
  expect expected.derivative(variables - 1).matches(f.derivative(last))
  expect expected.matches(ring.variable(last).power(degree).add(ring.parse("{last} + 3")))
  expect powers_of_last(ring, [0, degree - 1]).matches(f.divide(ring.variable(last)).quotient)

  for exponent in [2, 4] {
    model = powers_of_last(ring, [degree / exponent, 0])
    (base, raised) = (ring.polynomial(model.terms()), model.power(exponent, variables))
    expect raised.matches(base.power(exponent))
    expect raised.matches(ring.parse("{last}^{exponent}").substitute(last, base))
  }
}

// With six variables, one word holds degrees up to 255. The highest power of x0 is 15 or 16.
test "a substitution in a long polynomial doesn't spill at the edge of a field" {
  ring = ring_of(prime, 6)
  (highest, growth) = each((15, 17), (16, 16))
  f = ring.parse("1 + x0 + x1 + 2*x2 + x3 + x5").power(highest)
  value = ring.parse(each("x5^{growth}", "x5^{growth} + x1"))
  replaced = f.substitute("x0", value)
  expect replaced.degree() == highest * growth
  expect Model.of(prime, f.terms()).substitute(0, Model.of(prime, value.terms())).matches(replaced)
}
