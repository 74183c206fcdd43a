// Chooses how to divide by one polynomial.
//
// Every method gives the same answer, so the choice affects only time and memory. Clusters first
// take what they can of a dense division that has far terms. The rest goes to the first method in
// `as_a_whole` that suits it and doesn't give up.

import ./addition
import ./block_product
import ./cluster_quotient
import ./long_division
import ./modular { Modulus }
import ./multiples { Sample, sample_size }
import ./remainder_check { check_remainder }
import ./short_division
import ./short_quotient
import ./terms { Terms }
import ./two_steps { may_have_long_quotient, suits_strips }

// A shorter divisor makes so small a heap that long division is the quickest way.
const shortest_for_two_steps = 9

// A divisor of this many terms is first tried on the guess that its quotient is short.
const shortest_for_guess = 1 << 10

// Returns the quotient and the remainder.
pub fn divide(dividend: Terms, divisor: Terms, prime: Modulus) -> (Terms, Terms) {
  require not divisor.is_empty()

  if cluster_quotient.cells_to_save(dividend, divisor) is some(cells)
      and cluster_quotient.find(dividend, divisor, cells, prime) is some((found, rest)) {
    (more, remainder) = as_a_whole(rest, divisor, prime)
    return (addition.sum(found, :plus, more, prime), remainder)
  }

  as_a_whole(dividend, divisor, prime)
}

fn as_a_whole(dividend: Terms, divisor: Terms, prime: Modulus) -> (Terms, Terms) {
  // The order is graded, so no term along the way has a higher degree than the dividend.
  if dividend.is_empty() or divisor.degree() > dividend.degree() { return undivided(dividend) }

  sample = Sample.of(dividend, divisor)
  if dividend.size <= sample_size and sample.count == 0 { return undivided(dividend) }

  // A divisor of a few terms needs no real heap.
  if dividend.layout.words == 1 and 2 <= divisor.size <= short_division.most_terms {
    return checked(short_division.divide(dividend, divisor, prime), divisor)
  }

  // A long divisor may only have to be subtracted a few times.
  if may_have_short_quotient(dividend, divisor, sample)
      and short_quotient.divide(dividend, divisor, prime) is some(answer) {
    return checked(answer, divisor)
  }

  // A large, dense division is quickest in strips.
  if suits_strips(dividend, divisor, sample, prime)
      and two_steps.divide(dividend, divisor, prime, step => step.in_strips()) is some(answer) {
    return checked(answer, divisor)
  }

  // A quotient that turns out far longer than its multiples is begun again in strips after all.
  if suits_two_steps(dividend, divisor, sample)
      and two_steps.divide(dividend, divisor, prime, step => {
        step.term_by_term_unless_long() else step.long_in_strips() else step.term_by_term()
      }) is some(answer) {
    return checked(answer, divisor)
  }

  // This suits any division.
  checked(long_division.divide(dividend, divisor, prime), divisor)
}

inline fn undivided(dividend: Terms) -> (Terms, Terms) {
  (Terms.new(dividend.layout.for_degree(0)), dividend)
}

inline fn checked(take answer: (Terms, Terms), divisor: Terms) -> (Terms, Terms) {
  check_remainder(answer.1, divisor)
  answer
}

fn may_have_short_quotient(dividend: Terms, divisor: Terms, sample: Sample) -> Bool {
  // Where multiples are rare, two steps are quick anyway, so a wrong guess would be much of the
  // work.
  most_times_longer = if sample.has_many() { short_quotient.most_terms } else { 2 }
  divisor.size >= shortest_for_guess and dividend.size <= most_times_longer * divisor.size
}

// The first step keeps each key that it meets. So it needs there to be few, or each to be met
// often, as they are if the dividend isn't much longer than the divisor.
fn suits_two_steps(dividend: Terms, divisor: Terms, sample: Sample) -> Bool {
  if may_have_long_quotient(dividend, divisor) { return true }
  if divisor.size < shortest_for_two_steps or dividend.size <= sample_size { return false }
  not sample.has_many()
    or (divisor.size > sample_size and dividend.size < 6 * divisor.size)
    or block_product.is_dense(divisor)
}
