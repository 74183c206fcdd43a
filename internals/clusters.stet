// Sorts a polynomial's terms into clusters, which are boxes of exponents that are far apart.
//
// A ruler that spans a whole polynomial has room for all the exponents in between, so a stray term
// or a common factor spreads out its dense part. A cluster is measured from its own corner.

import ./layout { Layout }
import ./modular { Modulus }
import ./ruler { Bounds }
import ./sampling { spread }
import ./terms { Terms, Writer, buffer_terms }

// A cluster may have a gap of this many times the usual distance from a term to its nearest, or of
// half its own width. Any more would let strays widen it in variables that it hardly has.
const gap_in_steps = 3

// That's judged by a few terms. Each is compared with several that follow it, since other clusters'
// terms may come in between.
const distance_samples = 9
const terms_compared = 32

// This many terms are looked at to see which variables vary.
const variety_samples = 64

// `low` and `high` have the least and the greatest value of each field, in the terms' own layout.
// The cluster is all the terms within those. They're from `start` up to `end`, maybe among others.
pub type Cluster {
  pub readonly layout: Layout,
  low: List<u64>,
  high: List<u64>,
  pub readonly start: Size,
  pub readonly end: Size,
  pub readonly size: Size,
}

// Returns how many clusters are worth looking for, in work of this many pairs of terms. Finding n
// of them takes about n^2 steps.
pub fn most_for(cells: Int) -> Int { min((cells >> 8).isqrt(), 1 << 12) }

// Returns clusters that have each term just once, in the order of their first terms. It gives up if
// there are more than about `most`.
pub fn clusters_of(terms: Terms, most: Int) -> List<Cluster>? {
  (layout, reach) = (terms.layout, reach_of(terms))

  // The last to have been given a term is the likeliest to get the next, so it's kept at the end.
  var found = List<Cluster>()
  for placed in terms.placed_pages() {
    for at, key in placed.page.keys.chunks(layout.words) {
      start = placed.start + at
      place = found.find_last_where(cluster => cluster.is_near(key, key, reach)) else {
        if found.size >= most { return none }
        found.push(Cluster { layout, low: key, high: key, start, end: start + 1, size: 1 })
        continue
      }

      found[place].include(key, key, start, start + 1, 1)
      if place < found.size - 1 { found.push(found.remove(place)) }
    }
  }

  // Boxes may have grown into each other.
  var apart = List<Cluster>()
  while found.pop() is some(cluster) {
    place = apart.find_where(other => other.meets(cluster, reach)) else {
      apart.push(cluster)
      continue
    }

    var joined = apart.swap_remove(place)
    joined.include(cluster.low, cluster.high, cluster.start, cluster.end, cluster.size)
    found.push(joined)
  }

  apart.sort_by_int(cluster => cluster.start)
  apart
}

// Joins the first cluster with each that's no further from it than some others are wide. Those may
// be in another layout.
pub fn with_first_grown(clusters: [Cluster], others: [Cluster]) -> List<Cluster> {
  var first = copy clusters[0], rest = copy clusters[1..]
  (layout, capacity) = (first.layout, first.layout.format.capacity())
  var reach = layout.constant_key()
  reach[0] = capacity * layout.degree_field().unit()
  for variable, field in layout.fields() {
    widest = others.map(other => other.width(variable)).max() else 0
    reach[field.word] += min(u64(widest), capacity) * field.unit()
  }

  while rest.find_where(other => first.is_near(other.low, other.high, reach)) is some(at) {
    decreases rest.size

    near = rest.remove(at)
    first.include(near.low, near.high, near.start, near.end, near.size)
  }

  rest.insert(0, first)
  rest
}

// Returns the gap that even a narrow cluster may have in each field. There's none in a variable
// that nearly all the terms agree on, or a low stray would give the cluster another dimension.
fn reach_of(terms: Terms) -> List<u64> {
  layout = terms.layout
  gap = u64(min(i128(usual_distance(terms)) * gap_in_steps, layout.format.capacity()))
  samples = spread(terms.size, variety_samples).map(at => layout.exponents(terms.key(at)))
  var reach = layout.constant_key()
  reach[0] = gap * layout.degree_field().unit()
  for variable, field in layout.fields() {
    if samples.all(sample => sample[variable] == samples[0][variable]) { continue }
    reach[field.word] += gap * field.unit()
  }

  reach
}

fn usual_distance(terms: Terms) -> Int {
  distances = spread(max(0, terms.size - 1), distance_samples).map(at => {
    own = terms.layout.exponents(terms.key(at))
    to_others = List.filled_by(min(terms_compared, terms.size - 1 - at), later => {
      other = terms.layout.exponents(terms.key(at + 1 + later))
      List.filled_by(own.size, variable => (own[variable] - other[variable]).abs()).max() else 0
    })

    to_others.min() else 0
  })

  distances.sorted().get(distances.size / 2) else 0
}

// Whether another box comes within reach of this one in every field.
inline fn Cluster.is_near(self, low: [u64], high: [u64], reach: [u64]) -> Bool {
  format = @layout.format
  every at in 0..low.size {
    above = format.common_multiple(low[at], @high[at]) - @high[at]
    below = format.common_multiple(@low[at], high[at]) - high[at]
    half_width = ((@high[at] - @low[at]) >> 1) & ~format.guards
    format.divides(above + below, format.common_multiple(half_width, reach[at]))
  }
}

fn Cluster.meets(self, other: Cluster, reach: [u64]) -> Bool {
  @is_near(other.low, other.high, reach) or other.is_near(@low, @high, reach)
}

inline fn Cluster.include(edit self, low: [u64], high: [u64], start: Size, end: Size, size: Size) {
  format = @layout.format
  for at in 0..low.size {
    @low[at] -= format.common_multiple(@low[at], low[at]) - low[at]
    @high[at] = format.common_multiple(@high[at], high[at])
  }

  (@start, @end, @size) = (min(@start, start), max(@end, end), @size + size)
}

pub inline fn Cluster.has(self, key: [u64]) -> Bool {
  @layout.divides(@low, key) and @layout.divides(key, @high)
}

pub fn Cluster.degree(self) -> Int { @layout.degree(@high) }

// Returns the exponents of the terms' greatest common factor.
pub fn Cluster.corner(self) -> List<Int> { @layout.exponents(@low) }

fn Cluster.width(self, variable: Size) -> Int {
  @layout.exponent(@high, variable) - @layout.exponent(@low, variable)
}

// Returns the bounds that the terms would have without their common factor.
pub fn Cluster.bounds(self, terms: Terms) -> Bounds {
  highest = List.filled_by(@layout.variables, variable => @width(variable))
  Bounds { degree: @degree() - @corner().sum(), highest, step: @step(terms) }
}

fn Cluster.step(self, terms: Terms) -> Int {
  fields = @layout.fields().filter(field => field.of(@high[field.word] - @low[field.word]) != 0)
  var step = 0
  for at in @start..@end {
    key = terms.key(at)
    if not @has(key) { continue }
    for field in fields {
      step = step.gcd(Int(field.of(key[field.word] - @low[field.word])))
    }

    if step == 1 { break }
  }

  step
}

// Returns the terms of any polynomial in this layout that are in the cluster's box, divided by a
// term that divides its corner. They may be limited to the multiples of another.
pub fn Cluster.lowered(
  self,
  terms: Terms,
  by_term: [Int],
  prime: Modulus,
  multiples_of: [Int] = [],
) -> Terms {
  require terms.layout == @layout

  factor = @layout.packed(by_term)
  least = @layout.packed(if multiples_of.is_empty() { by_term } else { multiples_of })
  (start, end) = (max(0, terms.count_from(@high, @layout) - 1), terms.count_from(@low, @layout))
  var out = Writer.guessing(@layout, prime, buffer_terms)
  terms.each_page(start, end, (page, from, to) => {
    for at in from..to {
      key = page.keys.chunk(at, factor.size)
      if not (@has(key) and @layout.divides(least, key)) { continue }
      out.push_by<0>(word => @layout.format.quotient(key[word], factor[word]), page.coefficient(at))
    }
  })

  out.finish().narrowed()
}
