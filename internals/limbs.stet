// Splits coefficients into limbs that are small enough for floats to multiply and add exactly.
//
// By Karatsuba's method, a product needs one plane for each limb, and one for the difference of
// each two limbs. Each plane is multiplied by itself, and the planes are then weighted and added
// up.

part proofs/limbs

import ./layout { Shift }
import ./modular { Factor, Modulus }

// A float can hold every whole number up to this.
pub const largest_sum = 1 << 53
const largest_square = i128(largest_sum) * largest_sum

pub type Limbs { count: Int, width: Shift }

// Limb `first`, less limb `second` if that's another one.
pub type Plane { first: Int, second: Int }

// Returns the fewest limbs, up to `most`, for which no sum of products can be rounded. The factors'
// coefficients are the residues nearest to zero.
pub fn Limbs.fewest(a: [Int], b: [Int], most: Int) -> Limbs? {
  claim if result is some(limbs) {
    every plane in limbs.planes() { limbs.is_exact(plane, a, b) }
  }

  bits = max(widest(a), widest(b))
  for count in 1..=most {
    limbs = Limbs { count, width: bits.ceil_div(count) }
    if limbs.planes().all(plane => limbs.is_exact(plane, a, b)) { return limbs }
  }

  none
}

// By the Cauchy-Schwarz inequality, a sum is never more than the product of the planes' lengths.
fn Limbs.is_exact(self, plane: Plane, a: [Int], b: [Int]) -> Bool {
  spec in_a = @parts(plane, a)
  spec in_b = @parts(plane, b)

  // Whichever terms meet in a slot, and in whatever order, a float can hold their sum.
  claim if result {
    every pairs: List<(Size, Size)> { sum_of_products(in_a, in_b, pairs).abs() <= 1 << 53 }
  }

  first = @squared_length(plane, a) else return false
  second = @squared_length(plane, b) else return false
  if second > largest_square / max(first, 1) { return false }

  prove every pairs: List<(Size, Size)> {
    sum_of_products(in_a, in_b, pairs).abs() <= largest_sum
  } by {
    cauchy_schwarz(in_a, in_b, pairs, max(Int(first), 1))
  }

  true
}

// Adds up the products of some pairs of positions. No coefficient lands twice in the same slot, so
// each is cleared once it's used.
spec fn sum_of_products(a: [Int], b: [Int], pairs: [(Size, Size)]) -> Int {
  (row, column) = pairs.first() else return 0
  if row >= a.size or column >= b.size { return 0 }
  a[row] * b[column]
    + sum_of_products(a.with_item_at(row, 0), b.with_item_at(column, 0), pairs[1..])
}

spec fn Limbs.parts(self, plane: Plane, values: [Int]) -> [Int] {
  values.map(value => @exact_part(plane, value))
}

spec fn Limbs.exact_part(self, plane: Plane, value: Int) -> Int {
  if plane.first == plane.second { return @exact_limb(value, plane.first) }
  @exact_limb(value, plane.first) - @exact_limb(value, plane.second)
}

spec fn Limbs.exact_limb(self, value: Int, at: Int) -> Int {
  if not 0 <= at * @width < 64 { return 0 }
  if at == @count - 1 {
    value >> (at * @width)
  } else {
    (value >> (at * @width)) & ((1 << @width) - 1)
  }
}

fn widest(values: [Int]) -> Int {
  var bits: u64 = 0
  for value in values { bits |= u64(value.abs()) }
  bits.bit_width() + 1
}

// Returns none if it's over `largest_square`.
fn Limbs.squared_length(self, plane: Plane, values: [Int]) -> i128? {
  claim if result is some(total) { total == sum_of_squares(@parts(plane, values)) }

  var total: i128 = 0
  for value in values {
    part = @part(plane, value)
    total += i128(part) * part
    if total > largest_square { return none }
  }

  total
}

pub fn Limbs.planes(self) -> List<Plane> {
  var planes = List<Plane>()
  for first in 0..@count {
    for second in first..@count { planes.push(Plane { first, second }) }
  }

  planes
}

pub inline fn Limbs.part(self, plane: Plane, value: Int) -> Int {
  claim result == @exact_part(plane, value)

  @limb(value, plane.first)
    - (if plane.second == plane.first { 0 } else { @limb(value, plane.second) })
}

// The top limb keeps the sign.
inline fn Limbs.limb(self, value: Int, at: Int) -> Int {
  shifted = value >> (at * @width)
  if at == @count - 1 { shifted } else { shifted & ((1 << @width) - 1) }
}

pub fn Limbs.weight(self, plane: Plane, prime: Modulus) -> Factor {
  places = modular.powers((u64(1) << @width) % prime, 2 * @count, prime)
  if plane.first != plane.second {
    return Factor.new(modular.negate(places[plane.first + plane.second], prime), prime)
  }

  var total: u64 = 0
  for other in 0..@count {
    total = modular.add(total, places[plane.first + other], prime)
  }

  Factor.new(total, prime)
}
