// Splits coefficients into limbs that are small enough for floats to multiply and add exactly.
//
// By Karatsuba's method, a product needs one plane for each limb, and one for the difference of
// each two limbs. Each plane is multiplied by itself, and the planes are then weighted and added
// up.

import ./layout { Shift }
import ./modular { Factor, Modulus }

// Floats are exact up to 2^53. This is a little less, since it's compared with a rounded number.
const largest_sum = 9.0e15

pub type Limbs { count: Int, width: Shift }

// Limb `first`, less limb `second` if that's another one.
pub type Plane { first: Int, second: Int }

// Returns the fewest limbs, up to `most`, for which no sum of products can be rounded. The factors'
// coefficients are the residues nearest to zero.
//
// A sum has each coefficient at most once. So by the Cauchy-Schwarz inequality, it's never more
// than the product of the two planes' lengths.
pub fn Limbs.fewest(a: [Int], b: [Int], most: Int) -> Limbs? {
  bits = max(widest(a), widest(b))
  for count in 1..=most {
    limbs = Limbs { count, width: bits.ceil_div(count) }
    if limbs.width > 53 { continue }
    if limbs.planes().all(plane => limbs.length(plane, a) * limbs.length(plane, b) <= largest_sum) {
      return limbs
    }
  }

  none
}

fn widest(values: [Int]) -> Int {
  var bits: u64 = 0
  for value in values { bits |= u64(value.abs()) }
  bits.bit_width() + 1
}

fn Limbs.length(self, plane: Plane, values: [Int]) -> F64 {
  values.sum(value => @part(plane, value) * @part(plane, value)).sqrt()
}

pub fn Limbs.planes(self) -> List<Plane> {
  var planes = List<Plane>()
  for first in 0..@count {
    for second in first..@count { planes.push(Plane { first, second }) }
  }

  planes
}

pub inline fn Limbs.part(self, plane: Plane, value: Int) -> F64 {
  F64(
    @limb(value, plane.first)
      - (if plane.second == plane.first { 0 } else { @limb(value, plane.second) })
  )
}

// The top limb keeps the sign.
inline fn Limbs.limb(self, value: Int, at: Int) -> Int {
  shifted = value >> (at * @width)
  if at == @count - 1 { shifted } else { shifted & ((1 << @width) - 1) }
}

pub fn Limbs.weight(self, plane: Plane, prime: Modulus) -> Factor {
  places = modular.powers((u64(1) << @width) % prime, 2 * @count, prime)
  if plane.first != plane.second {
    return Factor.new(modular.negate(places[plane.first + plane.second], prime), prime)
  }

  var total: u64 = 0
  for other in 0..@count {
    total = modular.add(total, places[plane.first + other], prime)
  }

  Factor.new(total, prime)
}
