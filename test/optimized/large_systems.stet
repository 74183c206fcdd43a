// Works out the bases of some large systems within limits on their CPU time, and checks them by
// what a basis has to do. Then it divides a million terms by a list.

import packed_poly { Ideal, Polynomial, Ring, Term }
import ../support/checks { check }
import ../support/moduli { largest_prime }
import ../support/systems { cyclic, katsura }
import ../support/timing { timed }

const limit = 5s

fn leading_exponents(f: Polynomial) -> List<Int> {
  (f.term(0) else panic("no member is zero")).exponents
}

// Returns f times the least term that makes g's leading term divide its own.
fn raised_to_meet(f: Polynomial, g: Polynomial) -> Polynomial {
  (own, other) = (leading_exponents(f), leading_exponents(g))
  exponents = List.filled_by(own.size, at => max(other[at] - own[at], 0))
  f.multiply(f.ring.polynomial([Term { coefficient: 1, exponents }]))
}

// This is Buchberger's test, with no pair left out.
fn check_pairs(ideal: Ideal) {
  for at, f in ideal.basis() {
    for g in ideal.basis()[..at] {
      check(ideal.contains(raised_to_meet(f, g).subtract(raised_to_meet(g, f))), "a pair")
    }
  }
}

fn solved(name: Str, system: [Polynomial], members: Size) -> Ideal {
  ideal = timed("basis of {name}", limit, () => system[0].ring.ideal(system))
  check(ideal.basis().size == members and system.all(f => ideal.contains(f)), name)
  ideal
}

// Each variable in turn is the only one that's kept.
fn check_eliminations(ideal: Ideal, degree: Int) {
  for kept in ideal.ring.variables() {
    others = ideal.ring.variables().filter(name => name != kept)
    left = timed("equation for {kept}", limit, () => ideal.eliminate(others.map(name => name[..])))
    [only] = left.basis() else panic("there's one equation")
    check(ideal.contains(only) and (only.degree() else 0) <= degree, "an elimination")
    check(others.all(name => only.derivative(name).is_zero()), "an equation's variable")
  }
}

// In one variable this is Euclid's algorithm, which has thousands of members along the way.
fn check_common_factor(prime: Int) {
  ring = Ring.new(prime, ["x"])
  factor = ring.parse("x^2 + 3*x - 1")
  system = ["x + 2", "x - 5"].map(text => ring.parse(text).power(5000).multiply(factor))
  check(solved("two long equations", system, 1).basis()[0] == factor, "the common factor")
}

// Each member lowers the power of x by one, and replaces the one before it.
fn check_long_chain(prime: Int) {
  ring = Ring.new(prime, ["x", "y"])
  ideal = solved("a long chain", [ring.parse("x*y - 1"), ring.parse("x^500000")], 1)
  check(ideal.basis()[0] == ring.constant(1), "a contradiction")
}

fn check_many_variables(prime: Int) {
  names = List.filled_by(2000, at => "x{at}")
  ring = Ring.new(prime, names.map(name => name[..]))
  system = names.map(name => ring.parse("{name}^2 - {name}"))
  check(solved("2,000 equations", system, names.size).basis() == system, "a wide basis")
}

fn check_division(prime: Int) {
  ring = Ring.new(prime, ["a", "b", "c", "d", "e", "f", "g", "h"])
  dividend = ring.parse("1 + a + b + c + d + e + f + g + h").power(17)
  divisors = ["3*a^2 + b*c + 5*d*h + 7", "b*c - e + 2", "a*d^2 - h"].map(text => ring.parse(text))
  division = timed("division by a list", limit, () => dividend.divide_by_list(divisors))

  var total = copy division.remainder
  for at, divisor in divisors {
    total = total.add(division.quotients[at].multiply(divisor))
    check(division.remainder.divide(divisor).quotient.is_zero(), "the remainder")
  }

  check(total == dividend, "a quotient")
  ideal = ring.ideal(divisors)
  form = timed("normal form", limit, () => ideal.normal_form(dividend))
  check(form == ideal.normal_form(division.remainder), "the normal form")
}

fn main() {
  for prime in [32_003, largest_prime] {
    Console.print("modulo {prime}")
    six = solved("cyclic(6)", cyclic(6, prime), 70)
    check_pairs(six)
    check_eliminations(six, 48)
    check_eliminations(solved("K(5)", katsura(5, prime), 32), 32)
    check_pairs(solved("K(7)", katsura(7, prime), 128))
    check_common_factor(prime)
    check_long_chain(prime)
    check_many_variables(prime)
    check_division(prime)
  }
}
