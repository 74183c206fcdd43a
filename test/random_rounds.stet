// Runs every operation on random polynomials of many shapes, which are too long for the model. Each
// answer is checked by its value at a point, or by undoing it.
//
// The arguments may give the first seed, and the number of rounds.

import packed_poly { Polynomial, Ring, Term }
import random { Rng }
import ./support/checks { check }
import ./support/moduli { largest_prime }
import ./support/seeds { given_seeds }

const primes: [Int] = [2, 3, 251, 32_003, 65_521, 65_537, 5_000_011, 4_294_967_311, largest_prime]

// A product has at most this many pairs of terms.
const most_pairs = 1 << 20

// A variable's exponents are multiples of its step, so a step of 0 leaves it unused.
type Round { seed: Int, rng: Rng, ring: Ring, steps: List<Int>, point: List<Int> }

fn Round.new(seed: Int) -> Round {
  var rng = random.new(seed)
  var steps = List.filled(rng.between(1, [4, 9, 70][rng.below(3)]), 0)
  for _ in 0..rng.between(1, 8) {
    steps[rng.below(steps.size)] = if rng.chance(0.8) {
      1
    } else {
      (1 << rng.below(38)) + rng.below(2)
    }
  }

  names = List.filled_by(steps.size, at => "x{at}")
  ring = Ring.new(primes[rng.below(primes.size)], names.map(name => name[..]))
  point = steps.map(_ => rng.between(1, ring.prime() - 1))
  Round { seed, rng, ring, steps, point }
}

// Sizes are spread over every power of two, so that they fall on either side of each threshold.
fn Round.size_up_to(edit self, most: Int) -> Int {
  halvings = @rng.below(@rng.between(1, u64(most).bit_width()))
  @rng.between(1, most >> halvings)
}

// The terms either fill most of a box of exponents, or are scattered through a larger one.
fn Round.terms(edit self, count: Int) -> List<Term> {
  used = @steps.count(step => step > 0)
  room = count * [1, 1, 4, 100][@rng.below(4)] / 2
  var highest = 1
  while (highest + 1).pow(used) < room and highest < 1 << 18 { highest += 1 }

  spread = if @rng.chance(0.3) { 2 } else { @ring.prime() / 2 }
  List.filled_by(count, _ => Term {
    coefficient: @rng.between(-spread, spread),
    exponents: List.filled_by(@steps.size, at => @steps[at] * @rng.between(0, highest)),
  })
}

fn Round.polynomial(edit self, count: Int) -> Polynomial {
  terms = @terms(count)
  prime = @ring.prime()
  polynomial = @ring.polynomial(terms)
  @check_value("a sum of terms", polynomial, terms.sum(term => plain_value(term, @point, prime)))
  polynomial
}

fn plain_value(term: Term, point: [Int], prime: Int) -> i128 {
  var value = i128(term.coefficient)
  for at, exponent in term.exponents {
    var square = i128(point[at])
    for bit in 0..u64(exponent).bit_width() {
      if ((exponent >> bit) & 1) == 1 { value = value * square % prime }
      square = square * square % prime
    }
  }

  value
}

fn Round.value(self, f: Polynomial) -> i128 { f.evaluate(@point) }

fn Round.check(self, what: Str, is_right: Bool) { check(is_right, "with seed {@seed}, {what}") }

fn Round.check_value(self, what: Str, answer: Polynomial, expected: i128) {
  @check(what, @value(answer) == expected.floor_mod(@ring.prime()))
  @check("the text of {what}", @ring.parse("{answer}") == answer)
}

fn Round.check_sums(self, f: Polynomial, g: Polynomial) {
  @check_value("a sum", f.add(g), @value(f) + @value(g))
  @check_value("a difference", f.subtract(g.scale(3)), @value(f) - 3 * @value(g))

  high = @ring.variable("x0").power(Int.max_value())
  @check("widening and narrowing", f.add(high).subtract(high) == f)
}

fn Round.check_division(edit self, product: Polynomial, divisor: Polynomial, quotient: Polynomial) {
  leading = divisor.term(0) else return
  count = @size_up_to(1 << 12)
  remainder = @ring.polynomial(@terms(count).filter(term => {
    any at in 0..term.exponents.size { term.exponents[at] < leading.exponents[at] }
  }))

  division = product.add(remainder).divide(divisor)
  @check("a division", division.quotient == quotient and division.remainder == remainder)
}

fn Round.check_substitution(self, f: Polynomial, variable: Int, text: Str) {
  value = @ring.parse(text)
  var moved = copy @point
  moved[variable] = value.evaluate(@point)
  @check_value("substituting {text}", f.substitute("x{variable}", value), f.evaluate(moved))
}

fn Round.check_power(edit self) {
  count = @rng.between(1, 6)
  (base, exponent) = (@polynomial(count), @rng.between(0, 20))
  power = Term { coefficient: 1, exponents: [exponent] }
  @check_value(
    "a power",
    base.power(exponent),
    plain_value(power, [base.evaluate(@point)], @ring.prime()),
  )
}

fn Round.run(edit self) {
  long = @size_up_to(1 << 17)
  short = @size_up_to(most_pairs / long)
  (f, g) = (@polynomial(long), @polynomial(min(long, short)))
  product = f.multiply(g)
  @check_value("a product", product, @value(f) * @value(g))
  @check_sums(product, f)
  @check_division(product, f, g)
  @check_division(product, g, f)
  @check_power()

  used = List.filled_by(@steps.size, at => at).filter(at => @steps[at] > 0)
  (variable, other) = (used[@rng.below(used.size)], @rng.below(@steps.size))
  name = "x{variable}"
  by_rule = f.derivative(name).multiply(g).add(f.multiply(g.derivative(name)))
  @check("a derivative", product.derivative(name) == by_rule)

  for text in ["0", "5", "2*x{other}^3"] { @check_substitution(product, variable, text) }
  if (f.degree() else 0) < 200 { @check_substitution(f, variable, "x{other} + 1") }
}

fn main() {
  for seed in given_seeds(30) {
    var round = Round.new(seed)
    round.run()
  }
}
