// Helpers for the tests of moves, which draw rings that a move should reach or be refused by.

import packed_poly { Polynomial, Problem, Ring }
import random { Rng }

// Returns a ring that has the used variables, some of the others, and some new ones.
pub fn other_ring(ring: Ring, used: [Text], is_shuffled: Bool, edit rng: Rng) -> Ring {
  var names = copy used
  if is_shuffled { rng.shuffle(edit names) }

  var spare = ring.variables().filter(name => not used.has(name))
  spare.append(List.filled_by([1, 3, 70][rng.below(3)], at => "t{at}"))
  rng.shuffle(edit spare)
  for name in spare[..rng.between(0, spare.size)] { names.insert(rng.below(names.size + 1), name) }
  Ring.new(ring.prime(), names.map(name => name[..]))
}

pub fn used_names(ring: Ring, polynomials: [Polynomial]) -> List<Text> {
  terms = polynomials.flat_map(f => f.terms())
  List
    .filled_by(ring.variables().size, at => at)
    .filter(at => terms.any(term => term.exponents[at] > 0))
    .map(at => copy ring.variables()[at])
}

// Returns some names with one or more left out, and the first of those.
pub fn with_some_missing(names: [Text], edit rng: Rng) -> (List<Text>, Text) {
  first = rng.below(names.size)
  var kept = copy names[..first]
  for name in names[first + 1..] {
    if rng.chance(0.5) { kept.push(name) }
  }

  rng.shuffle(edit kept)
  (kept, names[first])
}

pub fn refusal<T: Owned>(move: fn() -> T fails Problem) -> Text {
  _ = move() catch e { return "{e}" }
  panic("the move wasn't refused")
}
