// Checks the time and the value of divisions whose dividends are short, but whose quotients are
// long and dense. The divisors are dense in one to five variables.
//
// The arguments give the first seed, and the number of seeds.

import packed_poly { Polynomial, Ring, Term }
import random { Rng }
import ../support/checks { any_point, check }
import ../support/moduli { largest_prime }
import ../support/seeds { check_each_seed }
import ../support/timing { timed }

const primes: [Int] = [32_003, 2_147_483_647, largest_prime]
const names: [Str] = ["v", "w", "x", "y", "z"]

// A thousand pairs take up to 10 us, or 50 us and more if they go through the heap one by one.
const cpu_per_thousand_pairs = 25us

// Returns the least degree at which there are this many terms, and that number.
fn degree_for(terms: Int, variables: Size) -> (Int, Int) {
  var degree = 0, count = 1
  while count < terms {
    (count, degree) = (count * (degree + 1 + variables) / (degree + 1), degree + 1)
  }

  (degree, count)
}

fn any_term(ring: Ring, variables: Size, degree: Int, edit rng: Rng) -> Term {
  var exponents = List.filled(names.size, 0)
  for _ in 0..degree { exponents[rng.below(variables)] += 1 }
  Term { coefficient: rng.between(1, ring.prime() - 1), exponents }
}

fn check_seed(seed: Int) {
  var rng = random.new(seed)
  (ring, variables) = (Ring.new(primes[rng.below(primes.size)], names), 1 + seed % names.size)
  (degree, _) = degree_for([700, 2000, 6000][rng.below(3)], variables)
  sum = names[..variables].map(name => "{rng.between(1, 1000)}*{name}").join(" + ")
  divisor = ring.parse("{sum} + 1").power(degree)

  // The high term is a power of the first variable, or else a mixed multiple of the leading term.
  (rise, most_terms) = degree_for((1 << 28) / divisor.term_count(), variables)
  mixed = rng.below(2) * rise / 8
  high = ring.parse("v^{degree + rise - mixed}")
    .multiply(ring.polynomial([any_term(ring, variables, mixed, edit rng)]))
  low = List.filled_by(
    [0, 5, 300][rng.below(3)],
    _ => any_term(ring, variables, rng.below(min(degree + rise, 1000)), edit rng),
  )
  dividend = high.add(ring.polynomial(low))

  limit = cpu_per_thousand_pairs * (most_terms * divisor.term_count() / 1000)
  division = timed("division", limit, () => dividend.divide(divisor))
  point = any_point(ring, edit rng)
  total = i128(division.quotient.evaluate(point)) * divisor.evaluate(point)
    + division.remainder.evaluate(point)
  check(total % ring.prime() == dividend.evaluate(point), "the division's value")
  check(division.remainder.terms().all(term => term.exponents[0] < degree), "the remainder")
}

fn main() { check_each_seed(check_seed) }
