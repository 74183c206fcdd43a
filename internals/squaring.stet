// Remainders of high powers, by squaring.
//
// Division takes a step for each term on the way down from a high power, and there may be billions.
// But the remainder of a product is that of its factors' remainders, so squaring needs just a few
// products for each bit of an exponent. That's quick while the remainders stay short, as they do in
// a system with finitely many solutions.
//
// Neither way is always the quicker, so a division that's slow takes turns with squaring, and the
// first to finish gives the answer.

import ./addition
import ./division
import ./list_division
import ./lone_divisor
import ./modular { Modulus }
import ./multiplication
import ./pile { Pile }
import ./terms { Terms }
import ./variables { variables_in_any }

// Work is counted in pairs of terms. A step of a division costs this much besides, and so does a
// product with its remainder. These affect only speed.
const work_per_step = 16
const work_per_product = 2048

// If the solutions are finitely many, squaring may do this many times the work of the division,
// whose memory grows as it goes. Otherwise it's a long shot, and the division gets the larger
// share.
const odds_if_finite = 256
const odds_against = 32

pub type Race {
  prime: Modulus,
  // What the division has done, and what it will have done at squaring's next turn.
  work: Int = 0,
  next_turn: Int,
  squaring: Squaring? = none,
}

// The first turn comes when the division has done about the least that squaring could need.
pub fn Race.new(dividend_terms: Size, divisors_terms: Size, prime: Modulus) -> Race {
  Race { prime, next_turn: (dividend_terms + 64) * (work_per_product + divisors_terms / 8) }
}

// Counts a step of the division, and returns a remainder if squaring then has a turn and finishes.
// That's the division's own remainder if the divisors are a Gröbner basis.
//
// For a turn, `lend` has to call the function that it's passed with the dividend and the divisors,
// which are the same each time. So a division that has to make those only does so for a turn.
pub inline fn Race.step<E>(
  edit self,
  divisor_terms: Size,
  lend: fn(fn(Terms, [read Terms]) -> Terms?) -> Terms? fails E,
) -> Terms? fails E {
  @work += divisor_terms + work_per_step
  if @work < @next_turn { return none }
  lend((dividend, divisors) => @take_turn(dividend, divisors))
}

fn Race.take_turn(edit self, dividend: Terms, divisors: [read Terms]) -> Terms? {
  @next_turn = 2 * @work
  var squaring = @squaring.take() else Squaring.new(dividend, divisors, @prime)
  work_left = if squaring.is_finite { @work * odds_if_finite } else { @work / odds_against }
  var turn = Turn { divisors, prime: @prime, work_left, most_pairs: @work }
  squaring.finish(edit turn) catch TurnOver(_) {
    @squaring = squaring
    return none
  }
}

// The dividend has the same remainder as the sum of the parts.
type Squaring {
  is_finite: Bool,
  // The remainders of one power of each variable that's in a leading term. That power doubles.
  bases: List<Terms>,
  parts: List<Part>,
}

// This stands for its factor times each base to its exponent.
type Part { exponents: List<Int>, factor: Terms }

fn Squaring.new(dividend: Terms, divisors: [read Terms], prime: Modulus) -> Squaring {
  layout = dividend.layout
  var is_led = List.filled(layout.variables, false), is_bounded = copy is_led
  for divisor in divisors {
    for variable, exponent in divisor.layout.exponents(divisor.key(0)) {
      if exponent > 0 { is_led[variable] = true }
      if exponent == divisor.degree() { is_bounded[variable] = true }
    }
  }

  led = List.filled_by(layout.variables, at => at).filter(at => is_led[at])
  var parts = List<Part>()
  for at in 0..dividend.size {
    var others = layout.exponents(dividend.key(at)), exponents = List<Int>()
    for variable in led { exponents.push(replace(edit others[variable], 0)) }
    parts.push(Part { exponents, factor: single_term(others, dividend.coefficient(at), prime) })
  }

  bases = led.map(variable => {
    single_term(List.filled_by(layout.variables, at => Int(at == variable)), 1, prime)
  })

  Squaring { is_finite: is_bounded == variables_in_any(divisors, layout.variables), bases, parts }
}

fn single_term(exponents: [Int], coefficient: u64, prime: Modulus) -> Terms {
  var pile = Pile.new(exponents.size)
  pile.add(exponents, coefficient)
  pile.combined(prime)
}

// Each round uses up the exponents' lowest bits. Parts whose higher bits agree then become one, so
// neighboring powers share their work. If the turn ends, the next goes on from the same product.
fn Squaring.finish(edit self, edit turn: Turn) -> Terms fails TurnOver {
  loop {
    for edit part in @parts {
      for at, base in @bases {
        if part.exponents[at] % 2 == 0 { continue }
        part.factor = turn.product(part.factor, base)
        part.exponents[at] -= 1
      }
    }

    @parts = merged(replace(edit @parts, []), turn.prime)
    if @parts.is_empty() { return Terms.zero(turn.divisors[0].layout.variables) }
    if @parts is [only] and only.exponents.all(exponent => exponent == 0) {
      return turn.remainder(only.factor)
    }

    // A square that no part needs might have too large a degree.
    var squares = List<Terms>()
    for at, base in @bases {
      is_needed = @parts.any(part => part.exponents[at] > 0)
      squares.push(if is_needed { turn.product(base, base) } else { Terms.new(base.layout) })
    }

    @bases = squares
    for edit part in @parts {
      for edit exponent in part.exponents { exponent /= 2 }
    }
  }
}

// Adds up the parts that have the same exponents, and drops those that are zero.
fn merged(take parts: List<Part>, prime: Modulus) -> List<Part> {
  parts.sort_by(part => part.exponents[..])

  var sums = List<Part>()
  for alike in parts.chunks_by(part => part.exponents[..]) {
    var total = addition.Total.new(alike[0].factor.layout, prime)
    for part in alike { total.add(part.factor) }
    factor = total.finish()
    if not factor.is_empty() { sums.push(Part { exponents: alike[0].exponents, factor }) }
  }

  sums
}

// Where the remainders are very long, a division may soon finish although one product would take
// longer. So a product has to wait until the division has done as much, which is `most_pairs`.
type Turn { divisors: [read Terms], prime: Modulus, work_left: i128, most_pairs: Int }

type TurnOver {}

fn Turn.spend(edit self, work: i128) fails TurnOver {
  @work_left -= work
  if @work_left < 0 { fail TurnOver {} }
}

// Returns the remainder of a product.
fn Turn.product(edit self, a: Terms, b: Terms) -> Terms fails TurnOver {
  pairs = i128(a.size) * b.size
  if pairs > @most_pairs { fail TurnOver {} }
  @spend(work_per_product + pairs)
  @remainder(multiplication.product(a, b, @prime))
}

fn Turn.remainder(edit self, dividend: Terms) -> Terms fails TurnOver {
  (divisors, prime) = (@divisors, @prime)
  if divisors is [only] and lone_divisor.known_work(dividend, only) is some(work) {
    @spend(work)
    return division.divide(dividend, only, prime).1
  }

  list_division.remainder(dividend, divisors, prime, divisor_terms => {
    @spend(divisor_terms + work_per_step)
    none
  })
}
