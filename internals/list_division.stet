// Division by a list, in which each term goes to the first divisor that can take it.

import ./division
import ./modular { Factor, Modulus }
import ./reduction { Rest, first_divisor }
import ./remainder_check { check_remainder }
import ./terms { Terms, Writer }

// Returns a quotient for each divisor, and the remainder. No divisor is zero.
pub fn divide(dividend: Terms, divisors: [read Terms], prime: Modulus) -> (List<Terms>, Terms) {
  var quotients = List.filled(divisors.size, Terms.zero(dividend.layout.variables))
  places = usable_places(dividend, divisors)
  if places.is_empty() { return (quotients, dividend) }
  if places is [only] {
    var answer = division.divide(dividend, divisors[only], prime)
    quotients[only] = take answer.0
    return (quotients, take answer.1)
  }

  var writers = places.map(_ => Writer.new(dividend.layout, prime, 1))
  rest = reduce(dividend, places.map(place => divisors[place]), prime, (at, key, coefficient) => {
    writers[at].push(key, coefficient)
    none
  })

  for at, writer in take writers { quotients[places[at]] = writer.finish().narrowed() }
  (quotients, rest)
}

// Returns a remainder by some divisors in any order. A quotient can be far longer than that, so
// it's dropped as it's found. At each step `shortcut` is passed the divisor's number of terms, and
// may end the division by returning a remainder that was found another way.
pub fn remainder<E>(
  dividend: Terms,
  divisors: [read Terms],
  prime: Modulus,
  shortcut: fn(Size) -> Terms? fails E,
) -> Terms fails E {
  var usable = usable_divisors(dividend, divisors)
  if usable.is_empty() { return dividend }

  // A divisor of one term takes one step, where another might take one for each degree.
  usable.sort_by(divisor => divisor.size > 1)
  reduce(dividend, usable, prime, (at, _, _) => shortcut(usable[at].size))
}

// The order is graded, so no term along the way has a higher degree than the dividend. A divisor
// that does is never used, and the others all fit in the dividend's layout.
fn usable_places(dividend: Terms, divisors: [read Terms]) -> List<Int> {
  List.filled_by(divisors.size, at => at).filter(at => divisors[at].degree() <= dividend.degree())
}

pub fn usable_divisors(dividend: Terms, divisors: [read Terms]) -> List<read Terms> {
  from divisors

  usable_places(dividend, divisors).map(place => divisors[place])
}

// Returns the remainder, and passes `found` each term of a quotient, after its divisor's position.
// If that returns a remainder, the division ends with it.
inline fn reduce<E>(
  dividend: Terms,
  divisors: [read Terms],
  prime: Modulus,
  found: fn(Int, [u64], u64) -> Terms? fails E,
) -> Terms fails E {
  rest = match dividend.layout.words {
    1 => merged<1, E>(dividend, divisors, prime, found)
    else => merged<0, E>(dividend, divisors, prime, found)
  }

  for divisor in divisors { check_remainder(rest, divisor) }
  rest
}

fn merged<fixed, E>(
  dividend: Terms,
  divisors: [read Terms],
  prime: Modulus,
  found: fn(Int, [u64], u64) -> Terms? fails E,
) -> Terms fails E {
  layout = dividend.layout
  words = layout.words_as<fixed>()
  flats = divisors.map(divisor => divisor.flat(layout))
  leads = flats.flat_map(flat => copy flat.keys[..words])
  inverses = flats.map(flat => Factor.new(modular.inverse(flat.coefficients[0], prime), prime))

  given = dividend.flat(layout)
  var rest = Rest<fixed>.new(given.keys, given.coefficients, layout, prime)
  var out = Writer.guessing(layout, prime, dividend.size), scratch = layout.constant_key()
  edit key = scratch[..words]
  while rest.take_leading(edit key) is some(leading) {
    at = first_divisor<fixed>(layout, leads, key) else {
      out.push_by<fixed>(word => key[word], leading)
      continue
    }

    for word in 0..words {
      key[word] = layout.format.quotient(key[word], leads[at * words + word])
    }

    coefficient = inverses[at].times(leading, prime)
    if found(at, key, coefficient) is some(answer) { return answer }
    rest.subtract_tail(key, coefficient, flats[at])
  }

  out.finish().narrowed()
}
