// Division with a remainder.

import ./addition
import ./block_product
import ./cluster_quotient
import ./dense_quotient
import ./layout { Layout }
import ./long_division
import ./modular { Modulus }
import ./multiplication
import ./page { Page }
import ./quotient
import ./ruler { Bounds }
import ./sampling { scattered }
import ./short_division
import ./strip_quotient
import ./terms { Terms, Writer }
import ./variables { variables_in }

// A shorter divisor makes so small a heap that long division is the quickest way.
const shortest_for_two_steps = 9

// This many of the dividend's terms are looked at to choose the method.
const sample_size = 64

// A long divisor is first tried on the guess that its quotient has at most this many terms.
const short_quotient = 16
const shortest_for_guess = 1 << 10

// Strips need a divisor of this many terms, and this many pairs of its terms and the quotient's.
const shortest_for_strips = 32
const fewest_strip_cells = 1 << 22

// A quotient is long if it has this many times as many terms as its dividend, and this many pairs
// with the divisor's besides.
const outgrowth = 4
const fewest_long_cells = 1 << 20

// Returns the quotient and the remainder. Every method gives the same answer.
pub fn divide(dividend: Terms, divisor: Terms, prime: Modulus) -> (Terms, Terms) {
  require not divisor.is_empty()

  if suits_clusters(dividend, divisor) is some(cells)
      and cluster_quotient.find(dividend, divisor, cells, prime) is some(start) {
    return finished(start.0, start.1, divisor, prime)
  }

  as_a_whole(dividend, divisor, prime)
}

// Returns about how many pairs of terms the division has, if that's enough to look for clusters.
fn suits_clusters(dividend: Terms, divisor: Terms) -> Int? {
  if divisor.size < shortest_for_strips
      or dividend.size < cluster_quotient.fewest_saved_cells / divisor.size
      or divisor.degree() > dividend.degree() {
    return none
  }

  sampled = sampled_multiples(dividend, divisor)
  cells = dividend.size * sampled / sample_size * divisor.size
  if cells < cluster_quotient.fewest_saved_cells { none } else { cells }
}

// Takes a part of the quotient, and what that leaves of the dividend.
fn finished(found: Terms, rest: Terms, divisor: Terms, prime: Modulus) -> (Terms, Terms) {
  (more, remainder) = as_a_whole(rest, divisor, prime)
  (addition.sum(found, :plus, more, prime), remainder)
}

fn as_a_whole(dividend: Terms, divisor: Terms, prime: Modulus) -> (Terms, Terms) {
  // The order is graded, so no term along the way has a higher degree than the dividend.
  layout = dividend.layout
  if dividend.is_empty() or divisor.degree() > dividend.degree() {
    return (Terms.new(layout.for_degree(0)), dividend)
  }

  sampled = sampled_multiples(dividend, divisor)
  if dividend.size <= sample_size and sampled == 0 {
    return (Terms.new(layout.for_degree(0)), dividend)
  }

  answer = by_best_method(dividend, divisor, sampled, prime)
  if not is_reduced(answer.1, divisor) { panic("a remainder can still be divided") }
  answer
}

// Two steps never look at the remainder, but their quotient is right only if this is true of it.
pub fn is_reduced(remainder: Terms, divisor: Terms) -> Bool {
  require not divisor.is_empty()

  if remainder.is_empty() or divisor.degree() > remainder.degree() { return true }

  is_alike = divisor.layout.words == remainder.layout.words
  widened = if is_alike { List<u64>() } else { divisor.key_in(remainder.layout, 0) }
  leading = if is_alike { divisor.key(0) } else { widened[..] }
  remainder.placed_pages()
    .all(placed => not has_multiple(placed.page.keys, leading, remainder.layout))
}

// This doesn't share the search that the methods use.
simd fn has_multiple(keys: [u64], key: [u64], layout: Layout) -> Bool {
  [only] = key else return keys.chunks(layout.words).any(other => layout.divides(key, other))

  var found: u64 = 0
  for other in keys { found |= u64(layout.format.divides(only, other)) }
  found != 0
}

fn by_best_method(dividend: Terms, divisor: Terms, sampled: Int, prime: Modulus) -> (Terms, Terms) {
  if dividend.layout.words == 1 and 2 <= divisor.size <= short_division.most_terms {
    return short_division.divide(dividend, divisor, prime)
  }

  if may_have_short_quotient(dividend, divisor, sampled)
      and by_subtraction(dividend, divisor, prime) is some(answer) {
    return answer
  }

  if suits_strips(dividend, divisor, sampled, prime)
      and in_strips(dividend, divisor, prime) is some(answer) {
    return answer
  }

  if not suits_two_steps(dividend, divisor, sampled) {
    return long_division.divide(dividend, divisor, prime)
  }

  in_two_steps(dividend, divisor, prime, count => { dense_quotient.room_for(count, divisor.size) })
}

// Only the terms that the leading term divides have any say in the quotient. So it's found from
// those alone, and then its product is subtracted on several cores. `room` is passed the number of
// those terms, and returns the most slots that a table may have.
fn in_two_steps(
  dividend: Terms,
  divisor: Terms,
  prime: Modulus,
  room: fn(Size) -> Size,
) -> (Terms, Terms) {
  divisible = multiples(dividend, divisor, prime)
  found = from_multiples(divisible, divisor, room(divisible.size), prime)
  remainder = multiplication.subtract_product(dividend, found, divisor, prime)
  (found.narrowed(), remainder)
}

// Finds a quotient term by term. If it turns out far longer than its multiples, it's begun again in
// strips.
fn from_multiples(divisible: Terms, divisor: Terms, room: Size, prime: Modulus) -> Terms {
  if may_have_long_quotient(divisible, divisor) {
    most_terms = long_quotient(divisible, divisor)
    start = quotient.find(divisible, divisor, room, prime, most_terms)
    if start.size <= most_terms { return start }

    if strip_quotient.find_long(divisible, divisor, prime) is some(found) { return found }
  }

  quotient.find(divisible, divisor, room, prime)
}

// Returns how many terms a quotient needs to be long.
fn long_quotient(dividend: Terms, divisor: Terms) -> Int {
  outgrowth * dividend.size + fewest_long_cells / divisor.size
}

// With a dense divisor, even one multiple can lead to every term that the quotient's degree allows.
fn may_have_long_quotient(dividend: Terms, divisor: Terms) -> Bool {
  // Small divisions can't afford to look at the variables.
  degree = dividend.degree() - divisor.degree()
  if divisor.size < shortest_for_strips or degree < (1 << 10) / divisor.size { return false }

  highest = variables_in(divisor).map(is_there => if is_there { degree } else { 0 })
  Bounds { degree, highest, step: 1 }.most_terms() > F64(long_quotient(dividend, divisor))
    and (strip_quotient.suits_divisor(divisor) or block_product.is_dense(divisor))
}

// This is the same two steps, for a dense divisor.
fn in_strips(dividend: Terms, divisor: Terms, prime: Modulus) -> (Terms, Terms)? {
  found = try strip_quotient.find(multiples(dividend, divisor, prime), divisor, prime)
  remainder = multiplication.subtract_product(dividend, found, divisor, prime)
  (found.narrowed(), remainder)
}

// This is just the first of the two steps, and gives up on a long quotient. It's passed the
// multiples of a dividend that has `among` terms, and there's at least one.
pub fn quotient_unless_long(
  divisible: Terms,
  among: Size,
  divisor: Terms,
  prime: Modulus,
) -> Terms? {
  most_terms = long_quotient(divisible, divisor)
  sampled = (sample_size * divisible.size).ceil_div(among)
  by_strips = if suits_strips(divisible, divisor, sampled, prime) {
    strip_quotient.find(divisible, divisor, prime, most_terms)
  } else {
    none
  }

  room = dense_quotient.room_for(divisible.size, divisor.size)
  found = by_strips else quotient.find(divisible, divisor, room, prime, most_terms)
  if found.size > most_terms { none } else { found }
}

fn suits_strips(dividend: Terms, divisor: Terms, sampled: Int, prime: Modulus) -> Bool {
  if divisor.size < shortest_for_strips { return false }

  // A quotient usually has a term for each multiple, but even one multiple can lead to a term of
  // each degree. Where multiples are rare, the other methods skip more pairs than strips can.
  is_common = sampled >= sample_size / 4
  guess = dividend.size * sampled / sample_size / (if is_common { 1 } else { 64 })
  max(guess, dividend.degree() - divisor.degree()) >= fewest_strip_cells / divisor.size
    and (strip_quotient.suits_divisor(divisor)
      or (is_common and strip_quotient.suits_dividend(dividend, prime)))
}

fn may_have_short_quotient(dividend: Terms, divisor: Terms, sampled: Int) -> Bool {
  // Where multiples are rare, two steps are quick anyway, so a wrong guess would be much of the
  // work.
  most_times_longer = if sampled < sample_size / 4 { 2 } else { short_quotient }
  divisor.size >= shortest_for_guess and dividend.size <= most_times_longer * divisor.size
}

// Subtracts one multiple of the divisor at a time, and gives up if the quotient isn't short.
fn by_subtraction(dividend: Terms, divisor: Terms, prime: Modulus) -> (Terms, Terms)? {
  (layout, leading) = (dividend.layout, divisor.key_in(dividend.layout, 0))
  inverse = modular.inverse(divisor.coefficient(0), prime)
  var found = Terms.new(layout), rest = copy dividend
  for _ in 0..=short_quotient {
    divisible = multiples(rest, divisor, prime)
    if divisible.is_empty() { return (found.narrowed(), rest.narrowed()) }

    var out = Writer.new(layout, prime, 1)
    coefficient = modular.multiply(divisible.coefficient(0), inverse, prime)
    out.push_by<0>(at => layout.format.quotient(divisible.key(0)[at], leading[at]), coefficient)
    term = out.finish()
    rest = multiplication.subtract_product(rest, term, divisor, prime).into_layout(layout)
    found.append(term)
  }

  none
}

// The first step keeps each key that it meets. So it needs there to be few, or each to be met
// often, as they are if the dividend isn't much longer than the divisor.
fn suits_two_steps(dividend: Terms, divisor: Terms, sampled: Int) -> Bool {
  if may_have_long_quotient(dividend, divisor) { return true }
  if divisor.size < shortest_for_two_steps or dividend.size <= sample_size { return false }
  sampled < sample_size / 4
    or (divisor.size > sample_size and dividend.size < 6 * divisor.size)
    or block_product.is_dense(divisor)
}

// Counts the multiples of the divisor's leading term among about `sample_size` terms, or all of
// them if there are no more.
fn sampled_multiples(terms: Terms, divisor: Terms) -> Int {
  require terms.size > 0

  // Small divisions can't afford to copy the key.
  is_alike = divisor.layout.words == terms.layout.words
  widened = if is_alike { List<u64>() } else { divisor.key_in(terms.layout, 0) }
  key = if is_alike { divisor.key(0) } else { widened[..] }

  step = terms.size.ceil_div(sample_size)
  var count = 0, next = 0, seen: Size = 0
  for placed in terms.placed_pages() {
    while next < placed.start + placed.page.size() {
      decreases placed.start + placed.page.size() - next

      count += Int(terms.layout.divides(key, placed.page.keys.chunk(next - placed.start, key.size)))
      seen += 1
      next += if step == 1 { 1 } else { step.ceil_div(2) + scattered(seen, step) }
    }
  }

  count
}

// Returns the terms that the divisor's leading term divides. It has to fit in their layout.
pub fn multiples(terms: Terms, divisor: Terms, prime: Modulus) -> Terms {
  key = divisor.key_in(terms.layout, 0)
  terms.map_parts(terms.layout, (start, end) => {
    var out = Writer.new(terms.layout, prime, min(256, (end - start) / 4))
    terms.each_page(start, end, (page, from, to) => {
      if key.size == 1 {
        copy_multiples<1>(page, from, to, key, terms.layout, edit out)
      } else {
        copy_multiples<0>(page, from, to, key, terms.layout, edit out)
      }
    })

    out.finish()
  })
}

simd fn copy_multiples<fixed>(
  page: Page,
  from: Int,
  to: Int,
  key: [u64],
  layout: Layout,
  edit out: Writer,
) {
  (format, words) = (layout.format, layout.words_as<fixed>())
  keys = page.keys[from * words..to * words]
  layout.each_match<fixed>(
    keys,
    key,
    (word, given) => format.divides(given, word),
    at => {
      out.push_by<fixed>(word => keys[at * words + word], page.coefficient(from + at))
    },
  )
}
