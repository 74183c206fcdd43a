// Decides when a remainder by just one divisor is found by plain division.
//
// That's far quicker for a long, dense divisor than going term by term. But it keeps its quotient,
// and it can't be stopped for squaring to take a turn, or to end one.

import ./terms { Terms }
import ./variables { variables_in }

const shortest_worth_a_quotient = 32

// Squaring is about as quick as plain division if a dividend has one term for this many times its
// divisor's degree.
const degrees_per_term = 256

// A whole normal form gets plain division, unless squaring may be quicker.
pub fn suits_normal_form(dividend: Terms, divisor: Terms) -> Bool {
  if divisor.size < shortest_worth_a_quotient { return false }

  is_high = dividend.degree() / degrees_per_term > i128(dividend.size) * divisor.degree()
  not (is_high and has_one_variable(divisor))
}

// A step of squaring only gets it if the work is known beforehand. This returns that work, in pairs
// of terms.
pub fn known_work(dividend: Terms, divisor: Terms) -> i128? {
  is_long_and_dense = divisor.size >= max(shortest_worth_a_quotient, divisor.degree() / 4)
  if not (is_long_and_dense and has_one_variable(divisor)) { return none }
  i128(max(0, dividend.degree() - divisor.degree())) * divisor.size
}

fn has_one_variable(terms: Terms) -> Bool { variables_in(terms).count(is_there => is_there) == 1 }
