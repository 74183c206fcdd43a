// Division in two steps: first the quotient, and then the remainder.
//
// Only the terms that the leading term divides have any say in the quotient. So it's found from
// those alone, and then its product is subtracted on several cores.

import ./block_product
import ./dense_quotient
import ./modular { Modulus }
import ./multiples { Sample, multiples_in }
import ./multiplication
import ./quotient
import ./ruler { Bounds }
import ./strip_quotient { shortest_divisor }
import ./terms { Terms }
import ./variables { variables_in }

// Strips need this many pairs of the divisor's terms and the quotient's.
const fewest_quotient_cells = 1 << 22

// A quotient is long if it has this many times as many terms as its dividend, and this many pairs
// with the divisor's besides.
const outgrowth = 4
const fewest_long_cells = 1 << 20

// Returns the quotient and the remainder, or none if `method` gives up on the first step.
pub fn divide(
  dividend: Terms,
  divisor: Terms,
  prime: Modulus,
  method: fn(FirstStep) -> Terms?,
) -> (Terms, Terms)? {
  found =
    try method(FirstStep { multiples: multiples_in(dividend, divisor, prime), divisor, prime })
  remainder = multiplication.subtract_product(dividend, found, divisor, prime)
  (found.narrowed(), remainder)
}

// Each method returns the quotient, in the layout of the multiples. One that's given `most_terms`
// may stop early once it has more than that.
pub data FirstStep { multiples: Terms, divisor: read Terms, prime: Modulus }

pub fn FirstStep.term_by_term(self, most_terms: Int = Int.max_value()) -> Terms {
  room = dense_quotient.room_for(@multiples.size, @divisor.size)
  quotient.find(@multiples, @divisor, room, @prime, most_terms)
}

// Gives up if the divisor is dense and the quotient turns out long.
pub fn FirstStep.term_by_term_unless_long(self) -> Terms? {
  if not may_have_long_quotient(@multiples, @divisor) { return @term_by_term() }
  @unless_long(most_terms => @term_by_term(most_terms))
}

// Returns none if the multiples or the divisor's terms are too far apart.
pub fn FirstStep.in_strips(self, most_terms: Int = Int.max_value()) -> Terms? {
  strip_quotient.find(@multiples, @divisor, @prime, most_terms)
}

// This is for a quotient that's known to be long, so only the divisor's terms have to be close.
pub fn FirstStep.long_in_strips(self) -> Terms? {
  strip_quotient.find_long(@multiples, @divisor, @prime)
}

// Passes `method` the most terms that a quotient has if it isn't long, and returns none for more.
pub fn FirstStep.unless_long(self, method: fn(Int) -> Terms) -> Terms? {
  most_terms = long_quotient(@multiples, @divisor)
  found = method(most_terms)
  if found.size > most_terms { none } else { found }
}

// Returns how many terms a quotient needs to be long.
fn long_quotient(dividend: Terms, divisor: Terms) -> Int {
  outgrowth * dividend.size + fewest_long_cells / divisor.size
}

// With a dense divisor, even one multiple can lead to every term that the quotient's degree allows.
pub fn may_have_long_quotient(dividend: Terms, divisor: Terms) -> Bool {
  // Small divisions can't afford to look at the variables.
  degree = dividend.degree() - divisor.degree()
  if divisor.size < shortest_divisor or degree < (1 << 10) / divisor.size { return false }

  highest = variables_in(divisor).map(is_there => if is_there { degree } else { 0 })
  Bounds { degree, highest, step: 1 }.most_terms() > F64(long_quotient(dividend, divisor))
    and (strip_quotient.suits_divisor(divisor) or block_product.is_dense(divisor))
}

pub fn suits_strips(dividend: Terms, divisor: Terms, sample: Sample, prime: Modulus) -> Bool {
  if divisor.size < shortest_divisor { return false }

  // A quotient usually has a term for each multiple, but even one multiple can lead to a term of
  // each degree. Where multiples are rare, the other methods skip more pairs than strips can.
  guess = sample.share_of(dividend.size) / (if sample.has_many() { 1 } else { 64 })
  max(guess, dividend.degree() - divisor.degree()) >= fewest_quotient_cells / divisor.size
    and (strip_quotient.suits_divisor(divisor)
      or (sample.has_many() and strip_quotient.suits_dividend(dividend, prime)))
}
