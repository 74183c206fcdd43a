// Division by a list, in which each term goes to the first divisor that can take it.

import ./division
import ./modular { Factor, Modulus }
import ./reduction { Rest, first_divisor }
import ./remainder_check { check_remainder }
import ./squaring { Race }
import ./terms { Terms, Writer }

// Plain division is far quicker for a dense divisor of this many terms, but it keeps its quotient.
pub const shortest_worth_a_quotient = 32

// Returns a quotient for each divisor, and the remainder. No divisor is zero.
pub fn divide(dividend: Terms, divisors: [read Terms], prime: Modulus) -> (List<Terms>, Terms) {
  var quotients = List.filled(divisors.size, Terms.zero(dividend.layout.variables))
  places = usable_places(dividend, divisors)
  if places.is_empty() { return (quotients, dividend) }
  if places is [only] {
    var answer = division.divide(dividend, divisors[only], prime)
    quotients[only] = take answer.0
    return (quotients, take answer.1)
  }

  var writers = places.map(_ => Writer.new(dividend.layout, prime, 1))
  rest = reduce(dividend, places.map(place => divisors[place]), prime, (at, key, coefficient) => {
    writers[at].push(key, coefficient)
  })

  for at, writer in take writers { quotients[places[at]] = writer.finish().narrowed() }
  (quotients, rest)
}

// Returns the remainder by a Gröbner basis, which is the same in any order. A quotient can be far
// longer than that, so it's dropped as it's found.
pub fn normal_form(dividend: Terms, basis: [read Terms], prime: Modulus) -> Terms {
  usable = usable_places(dividend, basis).map(place => basis[place])
  if usable is [only]
      and only.size >= shortest_worth_a_quotient
      and not squaring.may_beat_division(dividend, only) {
    return division.divide(dividend, only, prime).1
  }

  var race = Race.new(dividend.size, usable.sum(member => member.size))
  remainder(dividend, usable, prime, member_terms => {
    if race.is_due_after(member_terms) and race.take_turn(dividend, usable, prime) is some(form) {
      fail Overtaken { form }
    }
  }) catch overtaken {
    checked(take overtaken.form, usable)
  }
}

// Squaring has finished before the division.
type Overtaken { form: Terms }

// Returns a remainder by some divisors in any order. Before each step it passes `on_step` the
// divisor's number of terms.
pub fn remainder<E>(
  dividend: Terms,
  divisors: [read Terms],
  prime: Modulus,
  on_step: fn(Size) fails E,
) -> Terms fails E {
  var usable = usable_places(dividend, divisors).map(place => divisors[place])
  if usable.is_empty() { return dividend }

  // A divisor of one term takes one step, where another might take one for each degree.
  usable.sort_by(divisor => divisor.size > 1)
  reduce(dividend, usable, prime, (at, _, _) => on_step(usable[at].size))
}

// The order is graded, so no term along the way has a higher degree than the dividend. A divisor
// that does is never used, and the others all fit in the dividend's layout.
fn usable_places(dividend: Terms, divisors: [read Terms]) -> List<Int> {
  List.filled_by(divisors.size, at => at).filter(at => divisors[at].degree() <= dividend.degree())
}

// Returns the remainder, and passes `found` each term of a quotient, after its divisor's position.
inline fn reduce<E>(
  dividend: Terms,
  divisors: [read Terms],
  prime: Modulus,
  found: fn(Int, [u64], u64) fails E,
) -> Terms fails E {
  rest = match dividend.layout.words {
    1 => merged<1, E>(dividend, divisors, prime, found)
    else => merged<0, E>(dividend, divisors, prime, found)
  }

  checked(rest, divisors)
}

fn checked(take rest: Terms, divisors: [read Terms]) -> Terms {
  for divisor in divisors { check_remainder(rest, divisor) }
  rest
}

fn merged<fixed, E>(
  dividend: Terms,
  divisors: [read Terms],
  prime: Modulus,
  found: fn(Int, [u64], u64) fails E,
) -> Terms fails E {
  layout = dividend.layout
  words = layout.words_as<fixed>()
  flats = divisors.map(divisor => divisor.flat(layout))
  leads = flats.flat_map(flat => copy flat.keys[..words])
  inverses = flats.map(flat => Factor.new(modular.inverse(flat.coefficients[0], prime), prime))

  given = dividend.flat(layout)
  var rest = Rest<fixed>.new(given.keys, given.coefficients, layout, prime)
  var out = Writer.guessing(layout, prime, dividend.size), scratch = layout.constant_key()
  edit key = scratch[..words]
  while rest.take_leading(edit key) is some(leading) {
    at = first_divisor<fixed>(layout, leads, key) else {
      out.push_by<fixed>(word => key[word], leading)
      continue
    }

    for word in 0..words {
      key[word] = layout.format.quotient(key[word], leads[at * words + word])
    }

    coefficient = inverses[at].times(leading, prime)
    found(at, key, coefficient)
    rest.subtract_tail(key, coefficient, flats[at])
  }

  out.finish().narrowed()
}
