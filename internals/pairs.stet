// The pairs of a growing basis whose leading terms still have to be cancelled against each other.
//
// Gebauer and Möller's criteria leave out most of those that would only give zero. Terms aren't
// packed here, since a common multiple may be too large for any field, and yet never be needed.

import ./order { Order }

// The degree that a polynomial would have, if an extra variable had kept the system homogeneous.
// Doing the work with the least sugar first keeps the polynomials along the way short.
pub type Sugar = i128

// `multiple` is the least common multiple of two members' leading terms. The weight and the degree
// are its own.
pub data Pair {
  first: Size,
  second: Size,
  multiple: List<Int>,
  weight: i128,
  degree: i128,
  sugar: Sugar,
}

// `excess` is how far a member's sugar is above its leading term's degree.
type Lead { exponents: List<Int>, excess: Sugar }

pub type Pairs {
  leads: List<Lead> = [],
  // The members whose leading terms no other's divides.
  pub readonly minimal: List<Size> = [],
  waiting: Heap<Pair> = Heap(),
}

pub fn Pairs.new() -> Pairs { Pairs {} }

pub fn Pairs.least_sugar(self) -> Sugar? { @waiting.peek()?.sugar }

pub fn Pairs.pop(edit self) -> Pair? { @waiting.pop(is_sooner) }

// Returns the members that are minimal, or are in a pair that's waiting.
pub fn Pairs.members_in_use(self) -> Set<Size> {
  var in_use = Set.of(@minimal)
  for pair in @waiting.unordered() { in_use.extend([pair.first, pair.second]) }
  in_use
}

fn is_sooner(a: Pair, b: Pair) -> Bool {
  (a.sugar, a.weight, a.degree, a.multiple[..]) < (b.sugar, b.weight, b.degree, b.multiple[..])
}

// Adds the next member, by its leading term, which no earlier member's may divide.
pub fn Pairs.add(edit self, take exponents: List<Int>, excess: Sugar, order: Order) {
  newest = @leads.size
  @leads.push(Lead { exponents, excess })
  leads = @leads[..]
  lead = leads[newest].exponents[..]
  @waiting.retain(pair => not is_bridged(pair, lead, leads), is_sooner)

  // Leading terms that share no variable always give zero. Of the other new pairs, one isn't needed
  // if another's multiple divides its own.
  own_variables = List.filled_by(lead.size, at => at).filter(at => lead[at] > 0)
  partners = @minimal.filter(at => own_variables.any(own => leads[at].exponents[own] > 0))
  var pairs = partners.map(at => Pair.of(at, newest, leads, order)), needed = List<Pair>()
  pairs.sort_by(pair => (pair.degree, pair.sugar))
  for pair in take pairs {
    if not needed.any(other => divides(other.multiple, pair.multiple)) { needed.push(pair) }
  }

  for pair in take needed { @waiting.push(pair, is_sooner) }
  @minimal.retain(at => own_variables.any(own => leads[at].exponents[own] < lead[own]))
  @minimal.push(newest)
}

fn Pair.of(first: Size, second: Size, leads: [Lead], order: Order) -> Pair {
  multiple = common_multiple(leads[first].exponents, leads[second].exponents)
  degree = multiple.sum(exponent => i128(exponent))
  sugar = degree + max(leads[first].excess, leads[second].excess)
  Pair { first, second, weight: order.weight(multiple), multiple, degree, sugar }
}

// Whether a pair follows from the two that its members make with a new one. Their multiples have to
// be strictly lower, or two pairs could each be dropped for the other.
fn is_bridged(pair: Pair, lead: [Int], leads: [Lead]) -> Bool {
  divides(lead, pair.multiple)
    and common_multiple(leads[pair.first].exponents, lead) != pair.multiple
    and common_multiple(leads[pair.second].exponents, lead) != pair.multiple
}

fn divides(a: [Int], b: [Int]) -> Bool {
  every at in 0..a.size { a[at] <= b[at] }
}

fn common_multiple(a: [Int], b: [Int]) -> List<Int> {
  List.filled_by(a.size, at => max(a[at], b[at]))
}
