// Chooses a term of a linear value to substitute ahead of the rest.
//
// If w is a term that doesn't have x, putting v for x is the same as putting x + w, and then v - w.
// The first step moves each term along a line, on which x is traded for w. Where many terms share a
// line they merge, so the second step has the work of just one of them.

import ./grouping { Group }
import ./modular { Modulus }
import ./multinomial { most_terms }
import ./terms { Terms, Writer }
import ./word { hash }

// Counting a term's line takes about as long as this many pairs of terms. These affect only speed.
const counting_cost = 256.0

// Two steps have to save all but one pair of terms in this many.
const least_gain = 4.0

// Returns the term to put first, or none if one step is as good.
pub fn best_term(groups: [Group], variable: Size, value: Terms, prime: Modulus) -> Terms? {
  require value.degree() == 1

  count = F64(groups.sum(group => group.factor.size))
  powers = groups.map(group => most_terms(value.size, group.exponent, prime))
  pairs = List.filled_by(groups.size, at => F64(groups[at].factor.size) * powers[at]).sum()

  // One step holds about this many terms, and Horner's rule goes over those once for each power.
  var room = count
  for terms in powers { room = max(room, terms) }
  if min(pairs, room * F64(try groups.first()?.exponent))
      < counting_cost * count * F64(value.size) {
    return none
  }

  var best: Size? = none, most_shifted = 2.0 * room
  for at in 0..value.size {
    if value.layout.exponent(value.key(at), variable) > 0 { continue }

    // A line is filled from its highest power down.
    lines = new_lines(groups, value.key_in(groups[0].factor.layout, at))
    var shifted = 0.0, pairs_left = 0.0
    for place, group in groups {
      shifted += F64(lines[place]) * (F64(group.exponent) + 1.0)
      pairs_left += F64(lines[place]) * powers[place]
    }

    if shifted < most_shifted and pairs_left * least_gain < pairs {
      (best, most_shifted) = (at, shifted)
    }
  }

  chosen = try best
  var out = Writer.new(value.layout, prime, 1)
  out.push(value.key(chosen), value.coefficient(chosen))
  out.finish()
}

// Returns about how many of each group's terms are on lines that no higher group has a term on. A
// line is known by its end, where the variable has all been traded for `key`.
fn new_lines(groups: [Group], key: [u64]) -> List<Size> {
  var ends = Set<u64>()
  groups.map(group => {
    before = ends.size
    for placed in group.factor.placed_pages() {
      for own in placed.page.keys.chunks(key.size) {
        ends.add(hash(key.size, word => own[word] + key[word] * u64(group.exponent)))
      }
    }

    ends.size - before
  })
}
