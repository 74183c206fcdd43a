// Division with a remainder.

import ./addition
import ./block_product
import ./cluster_quotient
import ./dense_quotient
import ./long_division
import ./modular { Modulus }
import ./multiples { Sample, multiples_in, sample_size }
import ./multiplication
import ./quotient
import ./remainder_check { check_remainder }
import ./ruler { Bounds }
import ./short_division
import ./short_quotient
import ./strip_quotient
import ./terms { Terms }
import ./variables { variables_in }

// A shorter divisor makes so small a heap that long division is the quickest way.
const shortest_for_two_steps = 9

// A divisor of this many terms is first tried on the guess that its quotient is short.
const shortest_for_guess = 1 << 10

// Strips need a divisor of this many terms, and this many pairs of its terms and the quotient's.
const shortest_for_strips = 32
const fewest_strip_cells = 1 << 22

// A quotient is long if it has this many times as many terms as its dividend, and this many pairs
// with the divisor's besides.
const outgrowth = 4
const fewest_long_cells = 1 << 20

// Returns the quotient and the remainder. Every method gives the same answer.
pub fn divide(dividend: Terms, divisor: Terms, prime: Modulus) -> (Terms, Terms) {
  require not divisor.is_empty()

  if suits_clusters(dividend, divisor) is some(cells)
      and cluster_quotient.find(dividend, divisor, cells, prime) is some(start) {
    return finished(start.0, start.1, divisor, prime)
  }

  as_a_whole(dividend, divisor, prime)
}

// Returns about how many pairs of terms the division has, if that's enough to look for clusters.
fn suits_clusters(dividend: Terms, divisor: Terms) -> Int? {
  if divisor.size < shortest_for_strips
      or dividend.size < cluster_quotient.fewest_saved_cells / divisor.size
      or divisor.degree() > dividend.degree() {
    return none
  }

  sample = Sample.of(dividend, divisor)
  cells = sample.share_of(dividend.size) * divisor.size
  if cells < cluster_quotient.fewest_saved_cells { none } else { cells }
}

// Takes a part of the quotient, and what that leaves of the dividend.
fn finished(found: Terms, rest: Terms, divisor: Terms, prime: Modulus) -> (Terms, Terms) {
  (more, remainder) = as_a_whole(rest, divisor, prime)
  (addition.sum(found, :plus, more, prime), remainder)
}

fn as_a_whole(dividend: Terms, divisor: Terms, prime: Modulus) -> (Terms, Terms) {
  // The order is graded, so no term along the way has a higher degree than the dividend.
  layout = dividend.layout
  if dividend.is_empty() or divisor.degree() > dividend.degree() {
    return (Terms.new(layout.for_degree(0)), dividend)
  }

  sample = Sample.of(dividend, divisor)
  if dividend.size <= sample_size and sample.count == 0 {
    return (Terms.new(layout.for_degree(0)), dividend)
  }

  answer = by_best_method(dividend, divisor, sample, prime)
  check_remainder(answer.1, divisor)
  answer
}

fn by_best_method(
  dividend: Terms,
  divisor: Terms,
  sample: Sample,
  prime: Modulus,
) -> (Terms, Terms) {
  if dividend.layout.words == 1 and 2 <= divisor.size <= short_division.most_terms {
    return short_division.divide(dividend, divisor, prime)
  }

  if may_have_short_quotient(dividend, divisor, sample)
      and short_quotient.divide(dividend, divisor, prime) is some(answer) {
    return answer
  }

  if suits_strips(dividend, divisor, sample, prime)
      and in_strips(dividend, divisor, prime) is some(answer) {
    return answer
  }

  if not suits_two_steps(dividend, divisor, sample) {
    return long_division.divide(dividend, divisor, prime)
  }

  in_two_steps(dividend, divisor, prime, count => { dense_quotient.room_for(count, divisor.size) })
}

// Only the terms that the leading term divides have any say in the quotient. So it's found from
// those alone, and then its product is subtracted on several cores. `room` is passed the number of
// those terms, and returns the most slots that a table may have.
fn in_two_steps(
  dividend: Terms,
  divisor: Terms,
  prime: Modulus,
  room: fn(Size) -> Size,
) -> (Terms, Terms) {
  divisible = multiples_in(dividend, divisor, prime)
  found = from_multiples(divisible, divisor, room(divisible.size), prime)
  remainder = multiplication.subtract_product(dividend, found, divisor, prime)
  (found.narrowed(), remainder)
}

// Finds a quotient term by term. If it turns out far longer than its multiples, it's begun again in
// strips.
fn from_multiples(divisible: Terms, divisor: Terms, room: Size, prime: Modulus) -> Terms {
  if may_have_long_quotient(divisible, divisor) {
    most_terms = long_quotient(divisible, divisor)
    start = quotient.find(divisible, divisor, room, prime, most_terms)
    if start.size <= most_terms { return start }

    if strip_quotient.find_long(divisible, divisor, prime) is some(found) { return found }
  }

  quotient.find(divisible, divisor, room, prime)
}

// Returns how many terms a quotient needs to be long.
fn long_quotient(dividend: Terms, divisor: Terms) -> Int {
  outgrowth * dividend.size + fewest_long_cells / divisor.size
}

// With a dense divisor, even one multiple can lead to every term that the quotient's degree allows.
fn may_have_long_quotient(dividend: Terms, divisor: Terms) -> Bool {
  // Small divisions can't afford to look at the variables.
  degree = dividend.degree() - divisor.degree()
  if divisor.size < shortest_for_strips or degree < (1 << 10) / divisor.size { return false }

  highest = variables_in(divisor).map(is_there => if is_there { degree } else { 0 })
  Bounds { degree, highest, step: 1 }.most_terms() > F64(long_quotient(dividend, divisor))
    and (strip_quotient.suits_divisor(divisor) or block_product.is_dense(divisor))
}

// This is the same two steps, for a dense divisor.
fn in_strips(dividend: Terms, divisor: Terms, prime: Modulus) -> (Terms, Terms)? {
  found = try strip_quotient.find(multiples_in(dividend, divisor, prime), divisor, prime)
  remainder = multiplication.subtract_product(dividend, found, divisor, prime)
  (found.narrowed(), remainder)
}

// This is just the first of the two steps, and gives up on a long quotient. It's passed the
// multiples of a dividend that has `among` terms, and there's at least one.
pub fn quotient_unless_long(
  divisible: Terms,
  among: Size,
  divisor: Terms,
  prime: Modulus,
) -> Terms? {
  most_terms = long_quotient(divisible, divisor)
  sample = Sample.expected(divisible.size, among)
  by_strips = if suits_strips(divisible, divisor, sample, prime) {
    strip_quotient.find(divisible, divisor, prime, most_terms)
  } else {
    none
  }

  room = dense_quotient.room_for(divisible.size, divisor.size)
  found = by_strips else quotient.find(divisible, divisor, room, prime, most_terms)
  if found.size > most_terms { none } else { found }
}

fn suits_strips(dividend: Terms, divisor: Terms, sample: Sample, prime: Modulus) -> Bool {
  if divisor.size < shortest_for_strips { return false }

  // A quotient usually has a term for each multiple, but even one multiple can lead to a term of
  // each degree. Where multiples are rare, the other methods skip more pairs than strips can.
  guess = sample.share_of(dividend.size) / (if sample.has_many() { 1 } else { 64 })
  max(guess, dividend.degree() - divisor.degree()) >= fewest_strip_cells / divisor.size
    and (strip_quotient.suits_divisor(divisor)
      or (sample.has_many() and strip_quotient.suits_dividend(dividend, prime)))
}

fn may_have_short_quotient(dividend: Terms, divisor: Terms, sample: Sample) -> Bool {
  // Where multiples are rare, two steps are quick anyway, so a wrong guess would be much of the
  // work.
  most_times_longer = if sample.has_many() { short_quotient.most_terms } else { 2 }
  divisor.size >= shortest_for_guess and dividend.size <= most_times_longer * divisor.size
}

// The first step keeps each key that it meets. So it needs there to be few, or each to be met
// often, as they are if the dividend isn't much longer than the divisor.
fn suits_two_steps(dividend: Terms, divisor: Terms, sample: Sample) -> Bool {
  if may_have_long_quotient(dividend, divisor) { return true }
  if divisor.size < shortest_for_two_steps or dividend.size <= sample_size { return false }
  not sample.has_many()
    or (divisor.size > sample_size and dividend.size < 6 * divisor.size)
    or block_product.is_dense(divisor)
}
