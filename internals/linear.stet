// The operations that turn each term into at most one other, and keep them in order.

import ./layout { Layout }
import ./modular { Factor, Modulus }
import ./page { read_ahead }
import ./terms { Terms, Writer }

pub fn scaled(a: Terms, factor: u64, prime: Modulus) -> Terms {
  if factor == 0 { return Terms.zero(a.layout.variables) }
  times_term(a, a.layout.constant_key(), factor, a.layout, prime)
}

// Multiplies by one term, whose key is in a layout that's wide enough for the product.
pub fn times_term(a: Terms, key: [u64], coefficient: u64, layout: Layout, prime: Modulus) -> Terms {
  factor = Factor.new(coefficient, prime)
  a.changed(layout, prime, (edit keys, edit coefficients) => {
    for first, word in key {
      for at in first..keys.size by key.size { keys[at] = layout.format.product(keys[at], word) }
    }

    for edit value in coefficients { value = factor.times(value, prime) }
  })
}

// Every term that's left is divided by the same variable, so they stay in order.
pub fn derivative(a: Terms, variable: Size, prime: Modulus) -> Terms {
  a
    .map_parts(a.layout, (start, end) => match a.layout.words {
      1 => derivative_of_range<1>(a, start, end, variable, prime)
      else => derivative_of_range<0>(a, start, end, variable, prime)
    })
    .narrowed()
}

simd fn derivative_of_range<fixed>(
  a: Terms,
  start: Int,
  end: Int,
  variable: Size,
  prime: Modulus,
) -> Terms {
  words = a.layout.words_as<fixed>()
  (field, unit) = (a.layout.field(variable), a.layout.key_of(variable))
  small_exponents = List.filled_by(
    min(min(a.degree(), 255) + 1, (end - start) / 8),
    n => Factor.new(u64(n) % prime, prime),
  )

  var out = Writer.new(a.layout, prime, end - start)
  a.each_page(start, end, (page, from, to) => {
    for at in from..to {
      page.keys.prefetch(at * words + read_ahead)
      page.wide.prefetch(at + read_ahead)
      key = page.keys.chunk(at, words)
      exponent = field.of(key[if fixed == 1 { 0 } else { field.word }])
      if exponent == 0 { continue }
      coefficient = match small_exponents.get(Int(exponent)) {
        some(factor) => factor.times(page.coefficient(at), prime)
        none => modular.multiply(page.coefficient(at), exponent % prime, prime)
      }

      out.push_by<fixed>(word => a.layout.format.quotient(key[word], unit[word]), coefficient)
    }
  })

  out.finish()
}
