// The parts of dividing term by term, by one polynomial or by several at once.
//
// These only add, subtract and compare keys, so they work in whatever order the keys are packed
// for.

import ./layout { Layout }
import ./modular { Factor, Modulus }
import ./page { is_greater }
import ./pending { Pending }
import ./terms { Flat }

// Returns the position of the first of some leading keys that divides a key.
pub inline fn first_divisor<fixed>(layout: Layout, leads: [u64], key: [u64]) -> Int? {
  require fixed == 0 or fixed == layout.words, key.size == layout.words

  spec count = leads.size / layout.words
  claim if result is some(at) {
    0 <= at < count and layout.divides(layout.key_at(leads, at), key)
  }

  claim every at in 0..(result else count) { not layout.divides(layout.key_at(leads, at), key) }

  words = layout.words_as<fixed>()
  for at in 0..leads.size / words {
    if layout.divides(leads.chunk(at, words), key) { return at }
  }

  none
}

// What's left of a dividend, as multiples of its divisors are subtracted. The products are added up
// by key, and only meet the dividend's terms as those are taken.
pub type Rest<fixed> {
  layout: Layout,
  prime: Modulus,
  keys: [u64],
  coefficients: [u64],
  taken: Size = 0,
  // One that's added has to be below every term that's been taken.
  pub products: Pending<fixed>,
}

pub fn Rest.new(keys: [u64], coefficients: [u64], layout: Layout, prime: Modulus) -> Rest<fixed> {
  Rest { layout, prime, keys, coefficients, products: Pending<fixed>.new(layout) }
}

// A key that's both the dividend's and a product's counts twice.
pub fn Rest.term_count(self) -> Size { @coefficients.size - @taken + @products.size() }

// Removes the leading term, writes its key and returns its coefficient, which isn't zero.
pub inline fn Rest.take_leading(edit self, edit key: [u64]) -> u64? {
  words = @layout.words_as<fixed>()
  while @taken < @coefficients.size or not @products.is_empty() {
    var total: u64 = 0
    if @taken < @coefficients.size
        and (@products.is_empty() or not is_greater(@products.top(), @keys.chunk(@taken, words))) {
      key.copy_from(@keys.chunk(@taken, words))
      total = @coefficients[@taken]
      @taken += 1
    } else {
      key.copy_from(@products.top())
    }

    if not @products.is_empty() and @products.top() == key {
      total = modular.add(total, @products.pop(), @prime)
    }

    if total != 0 { return total }
  }

  none
}

pub fn Rest.take_all(edit self) -> Flat {
  var all = Flat {}, key = @layout.constant_key()
  while @take_leading(edit key) is some(coefficient) {
    all.keys.extend(key)
    all.coefficients.push(coefficient)
  }

  all
}

// Subtracts one term times all of a divisor but its leading term. The fields have to hold those
// products, and each has to be below every term that's been taken.
pub simd fn Rest.subtract_tail(edit self, key: [u64], coefficient: u64, divisor: Flat) {
  (words, prime) = (@layout.words_as<fixed>(), @prime)
  (keys, coefficients) = (divisor.keys[words..], divisor.coefficients[1..])
  factor = Factor.new(prime - coefficient, prime)
  @products.add_each(
    coefficients.size,
    (at, word) => key[word] + keys[at * words + word],
    at => factor.times(coefficients[at], prime),
    prime,
  )
}
