// Writes out a power by the multinomial theorem, if that gives its terms in order with no repeats.
//
// It does if the base's terms can be peeled from its ends, so that each differs from the rest in a
// field where they all still agree. That field of a product then shows how often the term was
// chosen. Every linear polynomial is like this, and so is every binomial.

import ./layout { Layout }
import ./modular { Factor, Modulus }
import ./terms { Flat, Terms, Writer, part_terms }

pub fn power(base: Terms, exponent: Size, layout: Layout, prime: Modulus) -> Terms? {
  require base.size >= 2, exponent < prime
  proved require base.degree() * exponent <= layout.format.capacity()

  order = try peeling_order(base)
  (factorial, inverses) = factorials(exponent, prime)
  peeled = order.map(((at, is_highest)) => {
    Peeled {
      key: base.key_in(layout, at),
      is_highest,
      weights: weights(base.coefficient(at), inverses, prime),
    }
  })

  // Each term is a choice from the first half of the base, times one from the second half that uses
  // up the exponent. There are far fewer of either than of terms.
  var heads = Choices {}, tails = Choices {}, starts: List<Size> = [0], key = layout.constant_key()
  half = peeled.size.ceil_div(2)
  heads.add_all(peeled[..half], :up_to, exponent, edit key, factorial, prime)
  for count in 0..=exponent {
    tails.add_all(peeled[half..], :exactly, count, edit key, 1, prime)
    starts.push(tails.left.size)
  }

  var bounds: List<Size> = [0], sizes: List<Int> = [0]
  for at, left in heads.left {
    if sizes[sizes.size - 1] >= part_terms {
      bounds.push(at)
      sizes.push(0)
    }

    sizes[sizes.size - 1] += starts[left + 1] - starts[left]
  }

  bounds.push(heads.left.size)
  Terms.from_parts(layout, sizes.size, part => {
    var out = Writer.new(layout, prime, sizes[part])
    for at in bounds[part]..bounds[part + 1] {
      (start, end) = (starts[heads.left[at]], starts[heads.left[at] + 1])
      (keys, coefficients) =
        (tails.terms.keys[start * layout.words..], tails.terms.coefficients[start..end])
      (head, factor) =
        (heads.terms.keys.chunk(at, layout.words), Factor.new(heads.terms.coefficients[at], prime))
      out.push_each(
        coefficients.size,
        (tail, word) => head[word] + keys[tail * head.size + word],
        tail => factor.times(coefficients[tail], prime),
      )
    }

    out.finish()
  })
}

pub fn suits(base: Terms) -> Bool { peeling_order(base) is not none }

// Returns the most terms that a power can have. It has a factor for each of the exponent's digits
// in base p.
pub fn most_terms(base_terms: Size, exponent: Int, prime: Modulus) -> F64 {
  var count = 1.0, rest = exponent
  while rest > 0 {
    digit = rest % Int(prime)
    for k in 1..=min(digit, base_terms - 1) { count *= (F64(digit) + F64(base_terms - k)) / F64(k) }

    rest /= Int(prime)
  }

  count
}

// Returns each term's position, and whether it's the highest of those that are left.
fn peeling_order(base: Terms) -> List<(Size, Bool)>? {
  if base.size > base.layout.variables + 1 { return none }

  splits = List.filled_by(
    base.size - 1,
    at => base.layout.first_difference(base.key(at), base.key(at + 1)),
  )
  var order = List<(Size, Bool)>(), first: Size = 0, last = base.size - 1, field = -1
  while first < last {
    is_highest = splits[first] <= splits[last - 1]
    next_field = min(splits[first], splits[last - 1])
    if next_field <= field { return none }

    field = next_field
    order.push((if is_highest { first } else { last }, is_highest))
    if is_highest { first += 1 } else { last -= 1 }
  }

  order.push((first, true))
  order
}

// Returns n!, and the inverses of 0! to n!.
fn factorials(n: Size, prime: Modulus) -> (u64, List<u64>) {
  var factorial: u64 = 1
  for k in 1..=n { factorial = modular.multiply(factorial, u64(k), prime) }

  var inverses = List.filled(n + 1, modular.inverse(factorial, prime))
  for k in reverse 0..n {
    inverses[k] = modular.multiply(inverses[k + 1], u64(k + 1), prime)
  }

  (factorial, inverses)
}

fn weights(coefficient: u64, inverses: [u64], prime: Modulus) -> List<u64> {
  var all = modular.powers(coefficient, inverses.size, prime)
  for k, edit weight in all { weight = modular.multiply(weight, inverses[k], prime) }
  all
}

// A term of the base. If its coefficient is c, choosing it k times has the weight c^k / k!.
type Peeled { key: List<u64>, is_highest: Bool, weights: List<u64> }

// Products of some of the base's terms, and how much of the exponent each leaves.
type Choices { terms: Flat = Flat {}, left: List<Size> = [] }

type Quota = up_to | exactly

// Adds each way to multiply a term by `count` more from `peeled`, in the order of the power's
// terms.
fn Choices.add_all(
  edit self,
  peeled: [Peeled],
  quota: Quota,
  count: Size,
  edit key: [u64],
  weight: u64,
  prime: Modulus,
) {
  decreases peeled.size

  if peeled.is_empty() or count == 0 {
    for word in key { @terms.keys.push(word) }
    @terms.coefficients.push(weight)
    @left.push(count)
    return
  }

  term = peeled[0]
  choices = if quota is :exactly and peeled.size == 1 { 1 } else { count + 1 }
  for choice in 0..choices {
    times = if term.is_highest { count - choice } else { choice }
    for at, word in term.key { key[at] += word * u64(times) }

    // allow(deep-input): It has a level for every two variables, and the power has far more terms.
    @add_all(
      peeled[1..],
      quota,
      count - times,
      edit key,
      modular.multiply(weight, term.weights[times], prime),
      prime,
    )
    for at, word in term.key { key[at] -= word * u64(times) }
  }
}
