// The blocks here are tiled whether or not that would be quicker.

import random { Rng }
import /test/support/moduli { largest_prime }
import ./sums { Sums }

const primes: [Modulus] = [2, 65_521, 65_537, 4_294_967_311, largest_prime]

type Stored { slots: List<u32>, narrow: List<u16>, wide: List<u64> }

// There's a coefficient for each slot, and a zero is a gap.
fn Stored.of(coefficients: [u64], prime: Modulus) -> Stored {
  var stored = Stored { slots: [], narrow: [], wide: [] }
  for slot, value in reverse coefficients {
    if value == 0 { continue }
    stored.slots.push(u32(slot))
    if is_narrow(prime) { stored.narrow.push(u16(value)) } else { stored.wide.push(value) }
  }

  stored
}

fn Stored.block(self) -> Block { Block { slots: @slots, narrow: @narrow, wide: @wide } }

fn drained(edit table: Sums, size: Size) -> List<u64> {
  var all = List.filled(size, u64(0))
  table.drain((slot, value) => { all[slot] = value })
  all
}

fn check_product(a: [u64], b: [u64], prime: Modulus) {
  size = a.size + b.size - 1
  var expected = List.filled(size, u64(0))
  for i, x in a {
    for j, y in b {
      expected[i + j] = u64((expected[i + j] + i128(x) * y) % prime)
    }
  }

  (row, column) = (Stored.of(a, prime), Stored.of(b, prime))
  tiling =
    Tiling.new([row.block()], [column.block()], 3, prime) else panic("three limbs are enough")
  var tiled = Sums.new(size, prime, tiling.weights), untiled = Sums.new(size, prime, [])

  // The second time shows that draining left nothing behind.
  for _ in 0..2 {
    tiled.add_tiled(row.block(), column.block(), tiling, 0, 0)
    untiled.add_product(row.block(), column.block())
    expect drained(edit tiled, size) == expected and drained(edit untiled, size) == expected
  }
}

fn with_gaps(prime: Modulus, edit rng: Rng) -> List<u64> {
  share = rng.float()
  var all = List.filled_by(rng.between(1, 80), _ => if rng.chance(share) {
    rng.next() % prime
  } else {
    u64(0)
  })

  all[rng.below(all.size)] = prime / 2
  all
}

test "blocks with any gaps have the right product, tiled or not" (seed: Int) {
  var rng = random.new(seed)
  prime = each(primes)
  (a, b) = (with_gaps(prime, edit rng), with_gaps(prime, edit rng))
  check_product(a, b, prime)
}

// The middle sum is an odd number of odd squares, which a float would round if it were over 2^53.
test "sums are exact on either side of the largest that a float can hold" {
  (prime, terms) = (primes[primes.size - 1], each(1, 3, 301))
  edge = ((1 << 53) / terms).isqrt() | 1
  value = u64(each(edge - 2, edge, edge + 2, (edge + edge / 4) | 1, 2 * edge + 1))
  check_product(List.filled(terms, value), List.filled(terms, each(value, prime - value)), prime)
}

test "sums are exact if only one factor's coefficients are large" {
  prime = primes[primes.size - 1]
  (small, large) =
    (List.filled(301, u64(3)), List.filled(301, (u64(1) << each(43, 44, 53, 61)) + 1))
  check_product(small, large, prime)
  check_product(large, small, prime)
}
