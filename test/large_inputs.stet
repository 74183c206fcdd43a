// Runs each operation on millions of terms, which the model is too slow for. Each answer is checked
// by its value at a point, worked out here from the formula, or by undoing it.

import packed_poly { Polynomial, Ring }
import ./support/checks { check }
import ./support/moduli { largest_prime }

const point: [Int] = [
  1_234_567, 98_765_432_123, 5_555_557, 31_415_926_535, 27_182_818, 99, 7777, 12,
]

// Returns (1 + the sum of coefficient * number^power)^exponent, by plain arithmetic.
fn plain_value(terms: [(Int, Int, Int)], exponent: Int, prime: Int) -> i128 {
  var sum: i128 = 1
  for (coefficient, number, power) in terms { sum += coefficient * raised(number, power, prime) }
  raised(sum % prime, exponent, prime)
}

fn raised(base: i128, exponent: Int, prime: Int) -> i128 {
  var power: i128 = 1
  for _ in 0..exponent { power = power * base % prime }
  power
}

// No term of `rest` may be divisible by f's leading term.
fn check_division(product: Polynomial, f: Polynomial, g: Polynomial, rest: Polynomial) {
  division = product.add(rest).divide(f)
  check(division.quotient == g and division.remainder == rest, "a division")
}

fn check_dense(prime: Int, coefficient: Int) {
  ring = Ring.new(prime, ["x", "y", "z", "t"])
  f = ring.parse("1 + {coefficient}*x + y + z + t").power(20)
  g = f.add(ring.constant(1))
  value = plain_value([(coefficient, point[0], 1), (1, point[1..4].sum(), 1)], 20, prime)
  product = f.multiply(g)
  check(product.evaluate(point[..4]) == value * (value + 1) % prime, "the dense product")
  check_division(product, f, g, ring.parse("2 + x*y + z - t").power(16))
}

fn sparse_value(at: [Int], prime: Int) -> i128 {
  [x, y, z, t, u] = at else panic("there are five variables")
  plain_value([(1, x + y, 1), (2, z, 2), (3, t, 3), (5, u, 5)], 12, prime)
    * plain_value([(1, u + t, 1), (2, z, 2), (3, y, 3), (5, x, 5)], 12, prime) % prime
}

fn check_sparse(prime: Int) {
  ring = Ring.new(prime, ["x", "y", "z", "t", "u"])
  f = ring.parse("1 + x + y + 2*z^2 + 3*t^3 + 5*u^5").power(12)
  g = ring.parse("1 + u + t + 2*z^2 + 3*y^3 + 5*x^5").power(12)
  product = f.multiply(g)
  check(product.evaluate(point[..5]) == sparse_value(point[..5], prime), "the sparse product")

  rest = ring.parse("2 + x*y + z - t*u").power(16)
  check_division(product, f, g, rest)
  check_division(product, g, f, rest)
  for (variable, text) in [(0, "3"), (2, "3"), (4, "3"), (0, "x + 1"), (3, "u + 2*y + 1")] {
    value = ring.parse(text)
    var moved = copy point[..5]
    moved[variable] = value.evaluate(point[..5])
    replaced = product.substitute(ring.variables()[variable], value)
    check(replaced.evaluate(point[..5]) == sparse_value(moved, prime), "substituting {text}")
  }
}

fn check_power(prime: Int) {
  ring = Ring.new(prime, ["a", "b", "c", "d", "e", "f", "g", "h"])
  base = ring.parse("1 + a + b + c + d + e + f + g + h")
  power = base.power(17)
  check(power.evaluate(point) == plain_value([(1, point.sum(), 1)], 17, prime), "the power")
  check(ring.parse("{power}") == power, "the text")
  check(power.derivative("c") == base.power(16).scale(17), "the derivative")
  for text in ["0", "3", "d + 1", "a + 2*g - h + 3"] {
    value = ring.parse(text)
    check(power.substitute("d", value) == base.substitute("d", value).power(17), "d = {text}")
  }

  quadratic = ring.parse("3*a^2 + b*c + 5*d*h + 2*f + 7")
  division = power.divide(quadratic)
  check(division.quotient.multiply(quadratic).add(division.remainder) == power, "the quotient")
  check(division.remainder.derivative("a").derivative("a").is_zero(), "the remainder")
}

fn main() {
  for prime in [32_003, 2_147_483_647, largest_prime] {
    check_dense(prime, 1)
    check_dense(prime, 1_234_567_890_123)
    check_sparse(prime)
    check_power(prime)
  }
}
