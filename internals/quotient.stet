// Finds a quotient without its remainder.
//
// This is long division that ignores every term that the divisor's leading term doesn't divide.
// Each new term of the quotient has its other products added up at once, by key, and a heap brings
// those keys back in order.

import ./dense_quotient { Numbering }
import ./layout { Layout }
import ./modular { Factor, Modulus }
import ./pending { Pending }
import ./reduction { Rest }
import ./terms { Terms, Writer }
import ./word { hash }

// `multiples` has the dividend's terms that the leading term divides, and the result is in its
// layout. Keys aren't hashed if they fit in a table of `room` slots. It may stop early once it has
// more than `most_terms`.
pub fn find(
  multiples: Terms,
  divisor: Terms,
  room: Size,
  prime: Modulus,
  most_terms: Int = Int.max_value(),
) -> Terms {
  if multiples.is_empty() { return multiples }

  divisor.with_flat(multiples.layout, (keys, coefficients) => {
    if multiples.layout.words == 1 {
      merged<1>(multiples, keys, coefficients, room, prime, most_terms)
    } else {
      merged<0>(multiples, keys, coefficients, room, prime, most_terms)
    }
  })
}

fn merged<fixed>(
  multiples: Terms,
  keys: [u64],
  coefficients: [u64],
  room: Size,
  prime: Modulus,
  most_terms: Int,
) -> Terms {
  layout = multiples.layout
  words = layout.words_as<fixed>()
  tail = Tail<fixed>.new(keys, coefficients, layout, prime)
  given = multiples.flat(layout)
  if Numbering.of(given.keys, keys, layout, room) is some(numbering) {
    return dense_quotient.find<fixed>(given, tail, numbering, prime)
  }

  var rest = Rest<fixed>.new(given.keys, given.coefficients, layout, prime)
  var out = Writer.new(layout, prime, multiples.size), scratch = layout.constant_key(), found = 0
  edit key = scratch[..words]
  while rest.take_leading(edit key) is some(total) {
    if found > most_terms { break }
    found += 1

    for word in 0..words { key[word] = layout.format.quotient(key[word], keys[word]) }
    coefficient = tail.inverse.times(total, prime)
    out.push_by<fixed>(word => key[word], coefficient)
    tail.add_products(key, Factor.new(prime - coefficient, prime), prime, edit rest.products)
  }

  out.finish()
}

// The divisor's other terms. A term's need is the least that it has to be multiplied by for the
// leading term to divide it. Terms that have the same need are grouped, so one test covers them
// all.
pub data Tail<fixed> {
  layout: Layout,
  // The leading term's key, and the inverse of its coefficient.
  leading: [u64],
  inverse: Factor,
  keys: List<u64>,
  coefficients: List<u64>,
  needs: List<u64>,
  // Each group runs from its start to the next one's.
  starts: List<Size>,
}

// The groups of a shorter divisor wouldn't save the time that it takes to sort it.
const shortest_sorted = 100

fn Tail.new(keys: [u64], coefficients: [u64], layout: Layout, prime: Modulus) -> Tail<fixed> {
  words = layout.words_as<fixed>()
  var needs = copy keys
  for at in 0..coefficients.size {
    for word, edit need in needs.chunk(at, words) {
      need = layout.format.common_multiple(need, keys[word]) - need
    }

    // The degree is high enough whenever the exponents are.
    needs[at * words] &= layout.degree_field().unit() - 1
  }

  var order = List.filled_by(coefficients.size - 1, at => at + 1)
  if order.size >= shortest_sorted {
    order.sort_by_int(at => Int(hash(words, word => needs[at * words + word]) >> 40))
  }

  var tail = Tail<fixed> {
    layout,
    leading: keys[..words],
    inverse: Factor.new(modular.inverse(coefficients[0], prime), prime),
    keys: List.filled(order.size * words, u64(0)),
    coefficients: order.map(at => coefficients[at]),
    needs: [],
    starts: [],
  }

  tail.needs.reserve(needs.size)
  tail.starts.reserve(coefficients.size)
  for place, at in order {
    tail.keys.chunk(place, words).copy_from(keys.chunk(at, words))
    if tail.needs.last_items(words) == needs.chunk(at, words) { continue }
    for word in needs.chunk(at, words) { tail.needs.push(word) }
    tail.starts.push(place)
  }

  tail.starts.push(order.size)
  tail
}

// Passes `visit` the ranges of terms whose products with a key the leading term divides.
pub inline fn Tail.each_usable_range(self, key: [u64], visit: fn(Int, Int)) {
  format = @layout.format
  @layout.each_match<fixed>(
    @needs,
    key,
    (need, word) => format.divides(need, word),
    group => { visit(@starts[group], @starts[group + 1]) },
  )
}

simd fn Tail.add_products(
  self,
  key: [u64],
  factor: Factor,
  prime: Modulus,
  edit pending: Pending<fixed>,
) {
  words = @layout.words_as<fixed>()
  @each_usable_range(key, (start, end) => {
    (keys, coefficients) = (@keys[start * words..end * words], @coefficients[start..end])
    pending.add_each(
      coefficients.size,
      (at, word) => key[word] + keys[at * words + word],
      at => factor.times(coefficients[at], prime),
      prime,
    )
  })
}
