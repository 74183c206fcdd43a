// Divides by subtracting one multiple of the divisor at a time, which suits a short quotient.

import ./modular { Modulus }
import ./multiples { multiples_in }
import ./multiplication
import ./terms { Terms, Writer }

pub const most_terms = 16

// Returns the quotient and the remainder, or none if the quotient has more than `most_terms`.
pub fn divide(dividend: Terms, divisor: Terms, prime: Modulus) -> (Terms, Terms)? {
  (layout, leading) = (dividend.layout, divisor.key_in(dividend.layout, 0))
  inverse = modular.inverse(divisor.coefficient(0), prime)
  var found = Terms.new(layout), rest = copy dividend
  for _ in 0..=most_terms {
    divisible = multiples_in(rest, divisor, prime)
    if divisible.is_empty() { return (found.narrowed(), rest.narrowed()) }

    var out = Writer.new(layout, prime, 1)
    coefficient = modular.multiply(divisible.coefficient(0), inverse, prime)
    out.push_by<0>(at => layout.format.quotient(divisible.key(0)[at], leading[at]), coefficient)
    term = out.finish()
    rest = multiplication.subtract_product(rest, term, divisor, prime).into_layout(layout)
    found.append(term)
  }

  none
}
