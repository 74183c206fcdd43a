// Sorts a polynomial's terms into clusters, which are boxes of exponents that are far apart.
//
// A ruler that spans a whole polynomial has room for all the exponents in between, so a stray term
// or a common factor spreads out its dense part. A cluster is measured from its own corner.

import ./layout { Layout }
import ./modular { Modulus }
import ./ruler { Bounds }
import ./terms { Terms, Writer, buffer_terms }

// Clusters are further apart than this many times the usual distance between neighboring terms.
const gap_in_steps = 16

const sample_size = 31

// `low` and `high` have the least and the greatest value of each field, in the terms' own layout.
// The cluster is all the terms within those. They're from `start` up to `end`, maybe among others.
pub type Cluster {
  pub readonly layout: Layout,
  low: List<u64>,
  high: List<u64>,
  pub readonly start: Size,
  pub readonly end: Size,
  pub readonly size: Size,
}

// Returns how many clusters are worth looking for, in work of this many pairs of terms. Finding n
// of them takes about n^2 steps.
pub fn most_for(cells: Int) -> Int { min((cells >> 8).isqrt(), 1 << 12) }

// Returns clusters that have each term just once, in the order of their first terms. It gives up if
// there are more than about `most`.
pub fn clusters_of(terms: Terms, most: Int) -> List<Cluster>? {
  (layout, reach) = (terms.layout, reach_of(terms))

  // The last to have been given a term is the likeliest to get the next, so it's kept at the end.
  var found = List<Cluster>()
  for placed in terms.placed_pages() {
    for at, key in placed.page.keys.chunks(layout.words) {
      start = placed.start + at
      place = found.find_last_where(cluster => cluster.is_near(key, key, reach)) else {
        if found.size >= most { return none }
        found.push(Cluster { layout, low: key, high: key, start, end: start + 1, size: 1 })
        continue
      }

      found[place].include(key, key, start, start + 1, 1)
      if place < found.size - 1 { found.push(found.remove(place)) }
    }
  }

  // Boxes may have grown into each other.
  var apart = List<Cluster>()
  while found.pop() is some(cluster) {
    place = apart.find_where(other => other.is_near(cluster.low, cluster.high, reach)) else {
      apart.push(cluster)
      continue
    }

    var joined = apart.swap_remove(place)
    joined.include(cluster.low, cluster.high, cluster.start, cluster.end, cluster.size)
    found.push(joined)
  }

  apart.sort_by_int(cluster => cluster.start)
  apart
}

// Returns a word whose every field has the widest gap that a cluster may have.
fn reach_of(terms: Terms) -> u64 {
  (layout, format) = (terms.layout, terms.layout.format)
  count = min(sample_size, max(0, terms.size - 1))
  distances = List.filled_by(count, sample => {
    at = (2 * sample + 1) * (terms.size - 1) / (2 * count)
    (a, b) = (layout.exponents(terms.key(at)), layout.exponents(terms.key(at + 1)))
    List.filled_by(a.size, variable => (a[variable] - b[variable]).abs()).max() else 0
  })

  usual = distances.sorted().get(count / 4) else 0
  ones = format.guards >> (format.width - 1)
  ones * u64(min(i128(usual) * gap_in_steps, format.capacity()))
}

// Whether another box comes within reach of this one in every field.
inline fn Cluster.is_near(self, low: [u64], high: [u64], reach: u64) -> Bool {
  format = @layout.format
  every at in 0..low.size {
    above = format.common_multiple(low[at], @high[at]) - @high[at]
    below = format.common_multiple(@low[at], high[at]) - high[at]
    format.divides(above + below, reach)
  }
}

inline fn Cluster.include(edit self, low: [u64], high: [u64], start: Size, end: Size, size: Size) {
  format = @layout.format
  for at in 0..low.size {
    @low[at] -= format.common_multiple(@low[at], low[at]) - low[at]
    @high[at] = format.common_multiple(@high[at], high[at])
  }

  (@start, @end, @size) = (min(@start, start), max(@end, end), @size + size)
}

pub inline fn Cluster.has(self, key: [u64]) -> Bool {
  @layout.divides(@low, key) and @layout.divides(key, @high)
}

pub fn Cluster.degree(self) -> Int { @layout.degree(@high) }

// Returns the exponents of the terms' greatest common factor.
pub fn Cluster.corner(self) -> List<Int> { @layout.exponents(@low) }

// Returns the bounds that the terms would have without their common factor.
pub fn Cluster.bounds(self, terms: Terms) -> Bounds {
  (corner, top) = (@corner(), @layout.exponents(@high))
  highest = List.filled_by(top.size, variable => top[variable] - corner[variable])
  Bounds { degree: @degree() - corner.sum(), highest, step: @step(terms) }
}

fn Cluster.step(self, terms: Terms) -> Int {
  fields = @layout.fields().filter(field => field.of(@high[field.word] - @low[field.word]) != 0)
  var step = 0
  for at in @start..@end {
    key = terms.key(at)
    if not @has(key) { continue }
    for field in fields {
      step = step.gcd(Int(field.of(key[field.word] - @low[field.word])))
    }

    if step == 1 { break }
  }

  step
}

// Returns a copy of the cluster's terms, divided by a term that divides its corner.
pub fn Cluster.lowered(self, terms: Terms, exponents: [Int], prime: Modulus) -> Terms {
  factor = @layout.packed(exponents)
  var out = Writer.guessing(@layout, prime, buffer_terms)
  terms.each_page(@start, @end, (page, from, to) => {
    for at in from..to {
      key = page.keys.chunk(at, factor.size)
      if not @has(key) { continue }
      out.push_by<0>(word => @layout.format.quotient(key[word], factor[word]), page.coefficient(at))
    }
  })

  out.finish().narrowed()
}
