// Division with a remainder.
//
// It goes down the terms of dividend - quotient * divisor without ever building that polynomial.
// Each one goes to the quotient if the divisor's leading term divides it, and else to the
// remainder.

import ./modular { Modulus }
import ./products { Products }
import ./terms { Terms, is_greater }

// Returns the quotient and the remainder.
pub fn divide(dividend: Terms, divisor: Terms, prime: Modulus) -> (Terms, Terms) {
  require not divisor.is_empty()

  if divisor.degree() > dividend.degree() {
    return (Terms.zero(dividend.layout.variables), dividend)
  }

  match dividend.layout.words {
    1 => merged<1>(dividend, divisor, prime)
    2 => merged<2>(dividend, divisor, prime)
    else => merged<0>(dividend, divisor, prime)
  }
}

fn merged<fixed>(dividend: Terms, divisor: Terms, prime: Modulus) -> (Terms, Terms) {
  // The order is graded, so no term along the way has a higher degree than the dividend.
  layout = dividend.layout
  var leading = layout.constant_key(), scratch = layout.constant_key()
  layout.repack(divisor.layout, divisor.key(0), edit leading)
  inverse = modular.inverse(divisor.coefficient(0), prime)

  // The leading term has no row, since its products are just the terms that the quotient cancels.
  var products = Products<fixed>.new(divisor, 1, layout, prime)
  var quotient = Terms.new(layout), remainder = Terms.new(layout), at = 0
  edit key = scratch[..products.words()]
  while at < dividend.size or not products.is_empty() {
    var coefficient: u64 = 0
    if at < dividend.size
        and (products.is_empty() or not is_greater(products.next_key(), dividend.key(at))) {
      key.copy_from(dividend.key(at))
      coefficient = dividend.coefficient(at)
      at += 1
    } else {
      key.copy_from(products.next_key())
    }

    coefficient =
      modular.add(coefficient, modular.negate(products.take_all(key, quotient), prime), prime)
    if layout.divides(leading, key) {
      for word in 0..key.size { key[word] = layout.format.quotient(key[word], leading[word]) }
      quotient.push(key, modular.multiply(coefficient, inverse, prime))
      products.notice_columns(quotient)
    } else {
      remainder.push(key, coefficient)
    }
  }

  (quotient.narrowed(), remainder.narrowed())
}
