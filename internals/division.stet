// Division with a remainder.

import ./block_product
import ./layout { Layout }
import ./long_division
import ./modular { Modulus }
import ./multiplication
import ./page { Page }
import ./quotient
import ./short_division
import ./terms { Terms, Writer }

// A shorter divisor makes so small a heap that long division is the quickest way.
const shortest_for_two_steps = 9

// Returns the quotient and the remainder.
//
// Only the terms that the divisor's leading term divides have any say in the quotient. So it's
// often quicker to find that from those alone, and then to subtract its product on several cores.
pub fn divide(dividend: Terms, divisor: Terms, prime: Modulus) -> (Terms, Terms) {
  require not divisor.is_empty()

  // The order is graded, so no term along the way has a higher degree than the dividend.
  layout = dividend.layout
  if dividend.is_empty() or divisor.degree() > dividend.degree() {
    return (Terms.new(layout.for_degree(0)), dividend)
  }

  divisor.with_flat(layout, (keys, coefficients) => {
    leading = keys[..layout.words]
    if dividend.size <= sample_size and sampled_multiples(dividend, leading) == 0 {
      return (Terms.new(layout.for_degree(0)), copy dividend)
    }

    if layout.words == 1 and 2 <= divisor.size <= short_division.most_terms {
      return short_division.divide(dividend, keys, coefficients, prime)
    }

    if not suits_two_steps(dividend, divisor, leading) {
      return long_division.divide(dividend, keys, coefficients, prime)
    }

    found = quotient.find(multiples(dividend, leading, prime), keys, coefficients, prime)
    remainder = multiplication.subtract_product(dividend, found, divisor, prime)
    (found.narrowed(), remainder)
  })
}

const sample_size = 64

// The first step keeps each key that it meets. So it needs there to be few, or each to be met
// often.
fn suits_two_steps(dividend: Terms, divisor: Terms, leading: [u64]) -> Bool {
  if divisor.size < shortest_for_two_steps { return false }
  (dividend.size > sample_size and sampled_multiples(dividend, leading) < sample_size / 4)
    or block_product.is_dense(divisor)
}

// Counts the multiples of a key among up to `sample_size` terms, which are evenly spread.
fn sampled_multiples(terms: Terms, key: [u64]) -> Int {
  step = terms.size.ceil_div(sample_size)
  var count = 0, next = 0
  for placed in terms.placed_pages() {
    while next < placed.start + placed.page.size() {
      count += Int(terms.layout.divides(key, placed.page.keys.chunk(next - placed.start, key.size)))
      next += step
    }
  }

  count
}

// Returns the terms that a key divides.
fn multiples(terms: Terms, key: [u64], prime: Modulus) -> Terms {
  terms.map_parts(terms.layout, (start, end) => {
    var out = Writer.new(terms.layout, prime, 64)
    terms.each_page(start, end, (page, from, to) => {
      if key.size == 1 {
        copy_multiples<1>(page, from, to, key, terms.layout, edit out)
      } else {
        copy_multiples<0>(page, from, to, key, terms.layout, edit out)
      }
    })

    out.finish()
  })
}

fn copy_multiples<fixed>(
  page: Page,
  from: Int,
  to: Int,
  key: [u64],
  layout: Layout,
  edit out: Writer,
) {
  keys = page.keys[..to * layout.words]
  var at = layout.next_multiple<fixed>(keys, from, key)
  while at < to {
    out.push(keys.chunk(at, layout.words), page.coefficient(at))
    at = layout.next_multiple<fixed>(keys, at + 1, key)
  }
}
