// Reduced Gröbner bases, by Buchberger's algorithm.
//
// Each generator is divided by the members so far, and so is what's left when the leading terms of
// two members cancel. A remainder that isn't zero becomes a member too.

import ./members { DegreeTooLarge, Member, Members, Method, Step }
import ./modular { Modulus }
import ./order { Order }
import ./pairs { Pairs }
import ./terms { Terms }
import ./variables { variables_in }

// Returns the basis of the ideal's polynomials that have no eliminated variable, with the highest
// leading term first. `is_eliminated` has an item for each of the ring's variables.
pub fn basis(generators: [read Terms], is_eliminated: [Bool], prime: Modulus) -> List<Terms>
    fails DegreeTooLarge {
  order = Order.of(generators, is_eliminated)
  if not order.is_graded() { return basis_by(:dividing, generators, order, prime) }

  // Squaring can lead to other steps, which might need a degree that division's steps don't.
  basis_by(:dividing_or_squaring, generators, order, prime) catch _ {
    basis_by(:dividing, generators, order, prime)
  }
}

fn basis_by(method: Method, generators: [read Terms], order: Order, prime: Modulus) -> List<Terms>
    fails DegreeTooLarge {
  var inputs = lowest_last(generators, order, prime)
  var found = Members.new(order, prime, method), pairs = Pairs.new()
  while next_step(edit inputs, edit pairs) is some(step) {
    member = found.remainder(step) else continue
    pairs.add(member.lead, member.excess(), order)
    found.add(member)

    // In other orders an old member may be the only divisor that keeps the degrees down.
    if order.is_graded() { found.keep_only(pairs.members_in_use()) }
  }

  kept = pairs.minimal.filter(at => order.weight(found.member(at).lead) == 0)
  reduced(kept.map(at => found.member(at)), found.order, prime, method)
}

// This is `basis`, for generators that are a reduced basis already.
pub fn eliminate(members: [read Terms], is_eliminated: [Bool], prime: Modulus) -> List<Terms>
    fails DegreeTooLarge {
  // Only these can divide the leading term of a polynomial that's kept. So if they have no
  // eliminated variable in their other terms either, they're the answer.
  candidates = members.filter(terms => {
    every at, exponent in terms.layout.exponents(terms.key(0)) {
      exponent == 0 or not is_eliminated[at]
    }
  })

  are_free = candidates.all(terms => {
    every at, is_there in variables_in(terms) { not (is_there and is_eliminated[at]) }
  })

  if are_free { candidates.map(terms => copy terms) } else { basis(members, is_eliminated, prime) }
}

// These are sorted so fully that no step depends on the order, scaling or repeats of their list.
fn lowest_last(generators: [read Terms], order: Order, prime: Modulus) -> List<Member> {
  var inputs =
    generators.filter_map(terms => Member.of(order.flat(terms), terms.degree(), order, prime))
  inputs.sort_by(input => (input.sugar, input.flat.keys[..], input.flat.coefficients[..]))
  inputs.dedup()
  inputs.reverse()
  inputs
}

fn next_step(edit inputs: List<Member>, edit pairs: Pairs) -> Step? {
  if inputs.last()?.sugar is some(sugar) and sugar <= (pairs.least_sugar() else sugar) {
    return :given(try inputs.pop())
  }

  :pair(try pairs.pop())
}

// Only a lower member's leading term can divide one of a member's terms, so one pass is enough.
fn reduced(take minimal: List<Member>, order: Order, prime: Modulus, method: Method) -> List<Terms>
    fails DegreeTooLarge {
  minimal.sort_by(member => member.flat.keys[..])

  var lower = Members.new(order, prime, method), basis = List<Terms>()
  for member in take minimal {
    remainder = lower.remainder(:given(member)) else panic("no other member divides its lead")
    basis.push(lower.order.terms(remainder.flat, prime))
    lower.add(remainder)
  }

  basis.reverse()
  basis
}
