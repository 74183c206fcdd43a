// Multiplies factors that are dense apart from some stray terms, or far from the constant term.
//
// Each pair of their long clusters is multiplied in strips, on a ruler of its own, and each stray
// term is multiplied by the other factor. Those products are merged through a heap as they're made,
// so none is ever held whole.

import ./clusters { Cluster, clusters_of }
import ./grid { Band, Grid }
import ./layout { Layout }
import ./modular { Factor, Modulus }
import ./page { is_greater }
import ./ruler { Gauge }
import ./strip_product { Tables, Walk, most_cost_per_cell }
import ./strips { Source }
import ./target { Target }
import ./terms { Terms, Writer, buffer_terms }

// The terms of a shorter cluster are strays.
const shortest_cluster = 32

// Each core needs some memory for each of these.
const most_strays = 1 << 10
const most_pairs = 64

// It takes about this many nanoseconds to merge one term, and about one to add it in a table. So
// the outline, where the bands' edges are found, has every stray and one in so many other terms.
const merging_cost = 100

// One of the two polynomials. `strays` has the positions of the terms that are in no long cluster.
pub type Clustered { terms: read Terms, clusters: List<Cluster>, strays: List<Size> }

// Returns none if the terms are too scattered. `cells` counts the product's pairs of terms.
pub fn Clustered.of(terms: Terms, cells: Int) -> Clustered? {
  all = try clusters_of(terms, min(most_strays, clusters.most_for(cells)))
  if all.sum(cluster => if cluster.size < shortest_cluster { cluster.size } else { 0 })
      > most_strays {
    return none
  }

  Clustered.new(terms, all.filter(cluster => cluster.size >= shortest_cluster))
}

fn Clustered.new(terms: Terms, take clusters: List<Cluster>) -> Clustered {
  var factor = Clustered { terms, clusters, strays: [] }
  for placed in terms.placed_pages() {
    for at, key in placed.page.keys.chunks(terms.layout.words) {
      if not factor.has_in_cluster(key) { factor.strays.push(placed.start + at) }
    }
  }

  factor
}

// Whether it has no strays, no second cluster and no common factor.
fn Clustered.is_plain(self) -> Bool {
  @strays.is_empty() and @clusters is [only] and only.corner().all(exponent => exponent == 0)
}

inline fn Clustered.has_in_cluster(self, key: [u64]) -> Bool {
  @clusters.any(cluster => cluster.has(key))
}

fn Clustered.outline(self, layout: Layout) -> List<u64> {
  places =
    List<Size>.filled_by(@terms.size.ceil_div(merging_cost), at => at * merging_cost) + @strays
  places.sorted().flat_map(at => @terms.key_in(layout, at))
}

pub type Product { factors: [Clustered], pairs: List<Pair>, cells_per_term: Size }

// Two clusters' product, which is measured from the sum of their corners.
type Pair { strips: strip_product.Product, corner: List<Int> }

// Returns none if it's no better than the other methods. There are two factors, the shorter first.
pub fn Product.of(factors: [Clustered], prime: Modulus) -> Product? {
  if factors.all(factor => factor.is_plain()) { return none }

  product = try Product.new(factors, prime)
  if product.cost() > most_cost_per_cell * F64(product.cells()) { none } else { product }
}

// Returns none if the clusters' strips would take too much memory.
fn Product.new(factors: [Clustered], prime: Modulus) -> Product? {
  (a, b) = (factors[0], factors[1])
  count = a.clusters.size * b.clusters.size
  if count > most_pairs { return none }

  var pairs = List<Pair>()
  for row in a.clusters {
    for column in b.clusters {
      (rows, columns) =
        (Source { terms: a.terms, cluster: row }, Source { terms: b.terms, cluster: column })
      var strips = try strip_product.Product.cut(rows, columns, count, prime)
      strips.keep_strips(count, prime)
      (first, second) = (row.corner(), column.corner())
      pairs.push(Pair { strips, corner: List.filled_by(first.size, at => first[at] + second[at]) })
    }
  }

  Product { factors, pairs, cells_per_term: cells_per_term(a.terms, b.terms) }
}

// Returns about how many pairs of terms land on one term of a product, up to `merging_cost`.
fn cells_per_term(rows: Terms, columns: Terms) -> Size {
  layout = rows.layout.for_degree(rows.degree() + columns.degree())
  counts = List.filled_by(5, sample => {
    (row, column) = ((2 * sample + 1) * rows.size / 10, (2 * sample + 1) * columns.size / 10)
    key = product_key(rows.key_in(layout, row), columns.key_in(layout, column), layout)
    var count: Size = 0
    for later in 0..rows.size {
      other = rows.key_in(layout, (row + later) % rows.size)
      end = columns.count_from_times(other, key, layout)
      if end > 0 and product_key(other, columns.key_in(layout, end - 1), layout) == key {
        count += 1
      }

      if count == merging_cost { break }
    }

    count
  })

  counts.sorted()[2]
}

fn product_key(a: [u64], b: [u64], layout: Layout) -> List<u64> {
  List.filled_by(a.size, at => layout.format.product(a[at], b[at]))
}

fn Product.cells(self) -> Int { @factors[0].terms.size * @factors[1].terms.size }

pub fn Product.cost(self) -> F64 {
  (a, b) = (@factors[0], @factors[1])
  stray_cells = a.strays.size * b.terms.size + b.strays.size * a.terms.size
  merged = stray_cells + @cells() / @cells_per_term
  F64(merging_cost) * F64(merged) + @pairs.sum(pair => pair.strips.cost())
}

pub fn Product.work_out(self, target: Target) -> Terms {
  layout = target.layout
  (rows, columns) = (@factors[0].outline(layout), @factors[1].outline(layout))
  outline = Grid { layout, rows, columns }
  count = min(@pairs.sum(pair => pair.strips.band_count()), grid.most_parts(@cells(), layout))
  bands = outline.bands(outline.every_cell(), count)
  target.join(bands, at => @sum_within(bands[at], layout, target.prime))
}

// The terms that one of the products has in a band. `key` and `coefficient` are the current one's.
type Stream { key: List<u64>, coefficient: u64 = 0, origin: Origin }

type Origin = stray(Row) | clusters(Run)

// A stray term of one factor, and the other's terms that it still has to be multiplied by.
type Row { side: Size, key: List<u64>, coefficient: Factor, next: Size, end: Size }

// `ready` has the positions and coefficients of one strip of a pair's product, from the lowest up.
type Run { pair: Size, gauge: Gauge, corner: List<u64>, walk: Walk, ready: List<(Int, u64)> = [] }

fn Product.sum_within(self, band: Band, layout: Layout, prime: Modulus) -> Terms {
  var tables = Tables.new(@pairs.map(pair => pair.strips.width()).max() else 0, prime)
  var streams = List<Stream>(), heap = Heap<Size>()
  for origin in take @origins(band, layout, prime) {
    var stream = Stream { key: layout.constant_key(), origin }
    if not @advance(edit stream, edit tables, layout, prime) { continue }
    streams.push(stream)
    heap.push(streams.size - 1, (a, b) => is_greater(streams[a].key, streams[b].key))
  }

  var out = Writer.guessing(layout, prime, buffer_terms), key = layout.constant_key()
  var total: u64 = 0
  while heap.peek() is some(top) {
    at = top
    if streams[at].key != key {
      out.push(key, replace(edit total, 0))
      key.copy_from(streams[at].key)
    }

    total = modular.add(total, streams[at].coefficient, prime)
    if @advance(edit streams[at], edit tables, layout, prime) {
      heap.replace_first(at, (a, b) => is_greater(streams[a].key, streams[b].key))
    } else {
      heap.pop((a, b) => is_greater(streams[a].key, streams[b].key))
    }
  }

  out.push(key, total)
  out.finish()
}

fn Product.origins(self, band: Band, layout: Layout, prime: Modulus) -> List<Origin> {
  var origins = List<Origin>()
  for side, factor in @factors {
    other = @factors[1 - side].terms
    for at in factor.strays {
      key = factor.terms.key_in(layout, at)
      next = other.count_from_times(key, band.high, layout)
      end = other.count_from_times(key, band.low, layout)
      coefficient = Factor.new(factor.terms.coefficient(at), prime)
      origins.push(:stray(Row { side, key, coefficient, next, end }))
    }
  }

  for at, pair in @pairs {
    ruler = pair.strips.ruler
    low = ruler.count_below(band.low, pair.corner, layout)
    high = ruler.count_below(band.high, pair.corner, layout)
    if low == high { continue }
    walk = pair.strips.walk(pair.strips.outline().every_cell(), low, high, prime)
    corner = layout.packed(pair.corner)
    origins.push(:clusters(Run { pair: at, gauge: ruler.gauge(layout), corner, walk }))
  }

  origins
}

// Moves a stream on to its next term, or returns false if it has no more.
fn Product.advance(
  self,
  edit stream: Stream,
  edit tables: Tables,
  layout: Layout,
  prime: Modulus,
) -> Bool {
  match edit stream.origin {
    :stray(row) => {
      // The first factor's strays have the products of two strays.
      other = @factors[1 - row.side]
      while row.side == 1
          and row.next < row.end
          and not other.has_in_cluster(other.terms.key(row.next)) {
        row.next += 1
      }

      if row.next == row.end { return false }
      layout.repack(other.terms.layout, other.terms.key(row.next), edit stream.key)
      for at, edit word in stream.key { word = layout.format.product(word, row.key[at]) }
      stream.coefficient = row.coefficient.times(other.terms.coefficient(row.next), prime)
      row.next += 1
    }

    :clusters(run) => {
      strips = @pairs[run.pair].strips
      while run.ready.is_empty() {
        if run.walk.is_done() { return false }
        strips.step(edit run.walk, edit tables, prime, (position, coefficient) => {
          run.ready.push((position, coefficient))
        })

        run.ready.reverse()
      }

      (position, coefficient) = run.ready.remove(run.ready.size - 1)
      strips.ruler.write_key(position, run.gauge, layout, edit stream.key)
      for at, edit word in stream.key { word = layout.format.product(word, run.corner[at]) }
      stream.coefficient = coefficient
    }
  }

  true
}
