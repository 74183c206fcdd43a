// Checks the time, the memory and the value of long dense products whose shapes are drawn at
// random. Both factors fill boxes of exponents, which may be thin, in one to five variables. Each
// product is also divided back, with a remainder.
//
// The arguments give the first seed, and the number of seeds.

import packed_poly { Polynomial, Ring }
import random
import ../support/boxes { box }
import ../support/checks { any_point, check, check_product }
import ../support/memory
import ../support/moduli { largest_prime }
import ../support/seeds { measure_each_seed }
import ../support/timing { timed }

const primes: [Int] = [2, 3, 32_003, 2_147_483_647, largest_prime]
const names: [Str] = ["v", "w", "x", "y", "z"]

// The boxes have about 2^28 pairs of terms, whatever the longer one's length.
const pair_bits = 28.0

// A thousand pairs take up to 4 us, or 30 us and more if they go through the heap one by one.
const cpu_per_thousand_pairs = 12us

// Returns the sides of a box that has about 2^bits terms. Each gets its share of the bits.
fn sides_of(bits: F64, shares: [Int]) -> List<Int> {
  shares.map(share => {
    2.0.pow(bits * F64(share) / F64(shares.sum())).round().to_int() else panic("it's small")
  })
}

fn check_seed(seed: Int) {
  var rng = random.new(seed), shares = List.filled(names.size, 0)
  for _ in 0..rng.between(1, 6) { shares[rng.below(shares.size)] = rng.between(1, 8) }
  (ring, step) = (Ring.new(primes[seed % primes.size], names), [1, 1, 3, 1 << 30][rng.below(4)])
  steps = List.filled(names.size, step)
  bits = 15.0 + 5.0 * rng.float()
  long = box(ring, sides_of(bits, shares), steps, edit rng)
  short = box(ring, sides_of(pair_bits - bits, shares), steps, edit rng)

  // The product is made twice, since measuring its memory takes time of its own.
  limit = cpu_per_thousand_pairs * (max(long.term_count() * short.term_count(), 1 << 28) / 1000)
  (product, used) = memory.measured_product(long, short)
  _ = timed("product", limit, () => long.multiply(short))

  check_product(long, short, product, any_point(ring, edit rng))

  for (quotient, divisor) in [(long, short), (short, long)] {
    rest = remainder_for(divisor, box(ring, sides_of(16.0, shares), steps, edit rng))
    dividend = product.add(rest)
    division = timed("division", limit * 2, () => dividend.divide(divisor))
    check(division.quotient == quotient and division.remainder == rest, "a division")
  }

  memory.report_dense(used, long, short, product)
}

// Returns the terms that a divisor's leading term doesn't divide.
fn remainder_for(divisor: Polynomial, f: Polynomial) -> Polynomial {
  leading = divisor.term(0) else panic("it isn't zero")
  f.ring.polynomial(f.terms().filter(term => {
    any at in 0..names.size { term.exponents[at] < leading.exponents[at] }
  }))
}

fn main() { measure_each_seed(check_seed) }
