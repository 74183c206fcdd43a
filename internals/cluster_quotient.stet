// Finds the parts of a quotient that are dense, when they or the divisor have far terms.
//
// Each cluster of the multiples is divided by the divisor's leading cluster, with their common
// factors taken out, which makes a plain dense division. That's only a guess at the quotient. But
// its product with the whole divisor is subtracted, so a wrong guess can't change the answer.

import ./addition
import ./block_product
import ./clusters { Cluster, clusters_of }
import ./linear
import ./modular { Modulus }
import ./multiples { Sample, multiples_in }
import ./multiplication
import ./ruler { Bounds }
import ./strip_quotient
import ./terms { Terms }
import ./two_steps { FirstStep, suits_strips }

// A guess has to save at least this many pairs of terms.
const fewest_saved_cells = 1 << 23

// Returns a part of the quotient, and what's left of the dividend without it. That's none if
// clusters are no help. `cells` comes from `cells_to_save`.
pub fn find(dividend: Terms, divisor: Terms, cells: Int, prime: Modulus) -> (Terms, Terms)? {
  parts = try clusters_of(divisor, clusters.most_for(cells))
  longest = try parts.max_by(cluster => cluster.size)
  dense = longest.lowered(divisor, longest.corner(), prime)
  if not (block_product.is_dense(dense) or strip_quotient.suits_divisor(dense)) { return none }

  find_with(dividend, divisor, parts, clusters.most_for(cells), fewest_saved_cells, prime)
}

// Returns about how many pairs of terms the division has, if that's enough to look for clusters.
pub inline fn cells_to_save(dividend: Terms, divisor: Terms) -> Int? {
  if divisor.size < strip_quotient.shortest_divisor
      or dividend.size < fewest_saved_cells / divisor.size
      or divisor.degree() > dividend.degree() {
    return none
  }

  cells = Sample.of(dividend, divisor).share_of(dividend.size) * divisor.size
  if cells < fewest_saved_cells { none } else { cells }
}

// `head` is the leading cluster without its corner, and `drop` is how far the others' degrees are
// below the leading term's, if there are any.
type Divisor { terms: read Terms, leading: List<Int>, head: Terms, corner: List<Int>, drop: Int? }

// If two of the divisor's clusters are closer than the multiples' are wide, their products with the
// quotient can't be told apart. So the leading one takes in those that are that close.
fn Divisor.new(terms: Terms, own: [Cluster], multiples: [Cluster], prime: Modulus) -> Divisor {
  from terms

  parts = clusters.with_first_grown(own, multiples)
  corner = parts[0].corner()
  Divisor {
    terms,
    leading: terms.layout.exponents(terms.key(0)),
    head: parts[0].lowered(terms, corner, prime),
    corner,
    drop: parts.get(1).map(next => terms.degree() - next.degree()),
  }
}

fn find_with(
  dividend: Terms,
  whole: Terms,
  own: [Cluster],
  most_clusters: Int,
  fewest_saved: Int,
  prime: Modulus,
) -> (Terms, Terms)? {
  var found = addition.Total.new(dividend.layout, prime), rest: Terms? = none
  var most_multiples = dividend.size, rounds = 0
  while Round.plan(rest else dividend, whole, own, most_clusters, prime) is some(round) {
    (guesses, divisor) = (round.guesses[..], round.divisor)
    multiples = guesses.sum(guess => guess.cluster.size)
    if multiples > most_multiples { break }
    if guesses is [only] and only.is_plain and divisor.drop is none { break }

    // Each round goes over all that's left, so there can't be very many.
    rounds += 1
    saved = (guesses.map(guess => guess.most_terms).max() else 0.0) * F64(whole.size)
    if saved < F64(max(fewest_saved, rounds * (rest?.size else dividend.size))) { break }

    ready = round.ready()
    part = guessed_part(ready, rest else dividend, divisor, prime) else break
    left = multiplication.subtract_product(rest else dividend, part, whole, prime)
    rest = left.into_layout(dividend.layout)
    found.add(part)

    // If a cluster leaves many multiples behind, its quotient goes on beyond it.
    most_multiples = multiples - ready.sum(guess => guess.cluster.size).ceil_div(2)
  }

  (found.finish(), (try take rest).narrowed())
}

// There's a guess for each cluster of the multiples, from the highest down.
type Round { divisor: Divisor, guesses: List<Guess> }

// Returns none if there are no multiples, or they're too scattered. Their copy isn't kept, since it
// may be as long as the dividend.
fn Round.plan(
  rest: Terms,
  whole: Terms,
  own: [Cluster],
  most_clusters: Int,
  prime: Modulus,
) -> Round? {
  from whole

  multiples = multiples_in(rest, whole, prime)
  if multiples.is_empty() { return none }

  parts = try clusters_of(multiples, most_clusters)
  divisor = Divisor.new(whole, own, parts, prime)
  Round { guesses: parts.map(cluster => Guess.new(cluster, multiples, divisor)), divisor }
}

// A cluster may be just the product of a higher one's quotient and the divisor's other clusters. So
// it has to wait if its degree is one that such a product could have.
fn Round.ready(self) -> List<Guess> {
  drop = @divisor.drop else return @guesses
  spans = @guesses.map(guess => (guess.factor.sum(), guess.cluster.degree() - drop))
  var ready = List<Guess>()
  for at, guess in @guesses {
    degree = guess.cluster.degree()
    if not spans[..at].any(((low, high)) => low <= degree <= high) { ready.push(guess) }
  }

  ready
}

// `factor` is taken to divide each term of a cluster's quotient.
type Guess { cluster: Cluster, factor: List<Int>, most_terms: F64, is_plain: Bool }

fn Guess.new(cluster: Cluster, multiples: Terms, divisor: Divisor) -> Guess {
  (corner, top) = (cluster.corner(), multiples.layout.exponents(multiples.key(cluster.start)))

  // Every multiple has the leading term's exponents, so only a higher one shows a common factor.
  // One that's just a little higher may only show that some terms have cancelled.
  factor = List.filled_by(corner.size, at => {
    if corner[at] - divisor.leading[at] <= (divisor.leading[at] - divisor.corner[at]) / 8 {
      return 0
    }

    min(corner[at] - divisor.corner[at], top[at] - divisor.leading[at])
  })

  degree = cluster.degree() - divisor.terms.degree() - factor.sum()
  bounds = Bounds { ..cluster.bounds(multiples), degree }
  Guess {
    cluster,
    most_terms: min(bounds.most_terms(), F64(cluster.size)),
    is_plain: factor.sum() + divisor.corner.sum() == 0,
    factor,
  }
}

// Returns none if a cluster's quotient is long. It may be huge, and only cancel with another's.
fn guessed_part(guesses: [Guess], rest: Terms, divisor: Divisor, prime: Modulus) -> Terms? {
  layout = rest.layout
  var total = addition.Total.new(layout, prime)
  for guess in guesses {
    common = List.filled_by(layout.variables, at => guess.factor[at] + divisor.corner[at])
    least = List.filled_by(layout.variables, at => guess.factor[at] + divisor.leading[at])
    multiples = guess.cluster.lowered(rest, common, prime, multiples_of: least)
    found = try guess.quotient(FirstStep { multiples, divisor: divisor.head, prime })
    total.add(linear.times_term(found, layout.packed(guess.factor), 1, layout, prime))
  }

  total.finish()
}

// Returns none if it's long. The step has the cluster's multiples, of which there's at least one.
fn Guess.quotient(self, step: FirstStep) -> Terms? {
  sample = Sample.expected(step.multiples.size, @cluster.size)
  step.unless_long(most_terms => {
    if suits_strips(step.multiples, step.divisor, sample, step.prime)
        and step.in_strips(most_terms) is some(found) {
      return found
    }

    step.term_by_term(most_terms)
  })
}
