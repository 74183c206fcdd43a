// Checks the time, the memory and the value of long dense products whose factors are moved far from
// the constant term, or have other terms far from their dense parts. Each is also divided back.
//
// The arguments give the first seed, and the number of seeds.

import packed_poly { Polynomial, Ring, Term }
import random { Rng }
import ../support/boxes { box }
import ../support/checks { any_point, check, check_product }
import ../support/memory
import ../support/moduli { largest_prime }
import ../support/seeds { measure_each_seed }
import ../support/timing { timed }

const primes: [Int] = [2, 32_003, 2_147_483_647, largest_prime]
const names: [Str] = ["a", "b", "c", "d", "e", "f"]

// A thousand pairs take up to 5 us, or 30 us and more if they go through the heap one by one.
const cpu_per_thousand_pairs = 15us
const cpu_per_thousand_terms = 500us

// Returns a box or a power of a sum in the first few variables, with about this many terms.
fn dense(ring: Ring, variables: Size, is_box: Bool, terms: Int, edit rng: Rng) -> Polynomial {
  var side = 1
  if is_box {
    while (side + 1).pow(variables) <= terms { side += 1 }
    return box(ring, List.filled(variables, side), List.filled(variables, 1), edit rng)
  }

  var count = 1
  while count < terms {
    (count, side) = (count * (side + variables) / side, side + 1)
  }

  ring.parse("1 + {names[..variables].join(" + ")}").power(side - 1)
}

// Its exponents may be just beyond a dense part's, or nearly as high as they can be.
fn far_term(ring: Ring, edit rng: Rng) -> Polynomial {
  (highest, chance) = ([100, 1000, 100_000, 1 << 57][rng.below(4)], [0.3, 1.0][rng.below(2)])
  exponents = names.map(_ => if rng.chance(chance) { rng.between(highest / 2, highest) } else { 0 })
  ring.polynomial([Term { coefficient: rng.between(1, ring.prime() - 1), exponents }])
}

// Gives a dense polynomial a common factor, stray terms, a far copy of itself, or several of those.
fn scattered(f: Polynomial, edit rng: Rng) -> Polynomial {
  ring = f.ring
  var total = if rng.chance(0.5) { f.multiply(far_term(ring, edit rng)) } else { copy f }
  if rng.chance(0.2) { total = total.add(f.multiply(far_term(ring, edit rng))) }
  if rng.chance(0.3) { total = total.add(ring.constant(1)) }
  for _ in 0..[0, 1, 6, 30][rng.below(4)] { total = total.add(far_term(ring, edit rng)) }
  total
}

fn check_seed(seed: Int) {
  var rng = random.new(seed)
  (variables, is_box) = (rng.between(1, names.size), rng.chance(0.5))

  // A power of a sum is only dense modulo a large prime.
  ring = Ring.new(primes[rng.between(if is_box { 0 } else { 2 }, primes.size - 1)], names)
  (longer, shorter) = [(16_000, 16_000), (40_000, 8000), (140_000, 2000)][rng.below(3)]
  a = scattered(dense(ring, variables, is_box, longer, edit rng), edit rng)
  b = scattered(dense(ring, variables, is_box, shorter, edit rng), edit rng)

  // The product is made twice, since measuring its memory takes time of its own.
  (product, used) = memory.measured_product(a, b)
  limit = cpu_per_thousand_pairs * (max(a.term_count() * b.term_count(), 1 << 28) / 1000)
    + cpu_per_thousand_terms * (product.term_count() / 1000)
  _ = timed("product", limit, () => a.multiply(b))

  check_product(a, b, product, any_point(ring, edit rng))

  for (quotient, divisor) in [(a, b), (b, a)] {
    division = timed("division", limit * 2, () => product.divide(divisor))
    check(division.quotient == quotient and division.remainder.is_zero(), "a division")
  }

  memory.report_dense(used, a, b, product)
}

fn main() { measure_each_seed(check_seed) }
