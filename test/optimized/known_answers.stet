// Long calculations on short inputs, with their known answers and limits on time and memory.

import packed_poly { Polynomial, Ring }
import ../support/checks { check }
import ../support/memory
import ../support/timing { timed }

const prime = 32_003

// This is ten seconds of four cores.
const most_cpu = 40s
const most_bytes = 500 << 20

// Returns a polynomial's number of terms, and its value at (2, 3, 4, …).
fn summary(f: Polynomial) -> (Int, Int) {
  (f.term_count(), f.evaluate(List.filled_by(f.ring.variables().size, at => at + 2)))
}

fn check_division(product: Polynomial, divisor: Polynomial, quotient: Polynomial, rest: Str) {
  remainder = product.ring.parse(rest)
  dividend = product.add(remainder)
  division = timed("division", most_cpu, () => dividend.divide(divisor))
  check(division.quotient == quotient and division.remainder == remainder, "a division")
}

fn check_far_terms() {
  ring = Ring.new(prime, ["a", "b", "c", "d", "e", "f"])
  s = ring.parse("1 + a + b + c + d + e + f")
  u = s.power(15)
  v = timed("sum with strays", most_cpu, () => u.add(s.power(prime)))
  strayed = timed("product with strays", most_cpu, () => v.multiply(u))
  check(summary(strayed) == (2_273_376, 28_409), "the product with strays")
  check_division(strayed, v, u, "b^40 + 7")
  check_division(strayed, u, v, "b^40 + 7")

  raised = u.multiply(ring.parse("a^1000*b^1000*c^1000*d^1000*e^1000*f^1000"))
  product = timed("product with a common factor", most_cpu, () => raised.multiply(u))
  check(summary(product) == (1_947_792, 2089), "the product with a common factor")
  check_division(product, u, raised, "0")
  check_division(product, raised, u, "0")
}

fn check_long_quotients() {
  plane = Ring.new(prime, ["x", "y"])
  (power, divisor) = (plane.parse("x^1000"), plane.parse("x + y + 1").power(62))
  division = timed("division of x^1000", most_cpu, () => power.divide(divisor))
  check(summary(division.quotient) == (441_330, 29_828), "the quotient of x^1000")
  check(summary(division.remainder) == (60_171, 22_939), "the remainder of x^1000")
  form = timed("normal form of x^1000", most_cpu, () => plane.ideal([divisor]).normal_form(power))
  check(form == division.remainder, "the normal form")

  space = Ring.new(prime, ["x", "y", "z"])
  (lower, wider) = (space.parse("x^150"), space.parse("x + y + z + 1").power(20))
  other = timed("division of x^150", most_cpu, () => lower.divide(wider))
  check(summary(other.quotient) == (383_306, 14_717), "the quotient of x^150")
  check(summary(other.remainder) == (201_970, 24_381), "the remainder of x^150")
}

fn check_linear_values() {
  ring = Ring.new(prime, ["x", "y"])
  series = ring.parse("x^3001").divide(ring.parse("x - 1")).quotient
  (plain, scaled) = (ring.parse("x + y + 1"), ring.parse("3*x + 5*y - 7"))
  first = summary(timed("substitution", most_cpu, () => series.substitute("x", plain)))
  check(first == (4_504_501, 24_966), "the plain substitution")
  second = summary(timed("substitution", most_cpu, () => series.substitute("x", scaled)))
  check(second.1 == 27_369, "the scaled substitution")
}

fn check_powers_above_the_prime() {
  ring = Ring.new(101, ["x", "y"])
  series = ring.parse("x^2994").divide(ring.parse("x - 1")).quotient
  value = ring.parse("x + y + 1")
  answer = timed("substitution modulo 101", most_cpu, () => series.substitute("x", value))
  check(summary(answer) == (1_041_360, 57), "the substitution modulo 101")
  check("{answer}".starts_with("x^2993 - 37*x^2992*y - 4*x^2991*y^2 "), "its beginning")
}

fn main() {
  check_linear_values()
  check_powers_above_the_prime()
  check_long_quotients()
  check_far_terms()
  if memory.peak_memory() > most_bytes { panic("a calculation took too much memory") }
}
