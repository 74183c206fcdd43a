// Remainders by a Gröbner basis, which are the same in any order.

import ./division
import ./list_division { usable_divisors }
import ./lone_divisor
import ./modular { Modulus }
import ./squaring { Race }
import ./terms { Terms }

pub fn normal_form_of(dividend: Terms, basis: [read Terms], prime: Modulus) -> Terms {
  usable = usable_divisors(dividend, basis)
  if usable is [only] and lone_divisor.suits_normal_form(dividend, only) {
    return division.divide(dividend, only, prime).1
  }

  var race = Race.new(dividend.size, usable.sum(member => member.size), prime)
  list_division.remainder(dividend, usable, prime, divisor_terms => {
    race.step(divisor_terms, square => square(dividend, usable))
  })
}
