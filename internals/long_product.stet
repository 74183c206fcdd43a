// Multiplies by a factor that's too long to copy.
//
// Each row of the heap works out its next few cells at a time, straight from that factor's pages.
// So a core's working space goes by the number of rows, and is made once for each band.

import ./grid { Band, Grid, Span }
import ./key_heap { Tournament, absent, index_bits, node_bits }
import ./layout { Field, Layout, Shift }
import ./modular { Factor, Modulus }
import ./page { is_greater }
import ./survey { Survey }
import ./target { Target }
import ./terms { Flat, Terms, Writer, buffer_terms }

const fewest_band_cells = 1 << 12

// The bands' edges are found in an outline, which has one key in every so many.
const outline_step = 64

// The keys of the cells that are ready take this many words. They take more, up to the limit, if a
// row wouldn't have ample cells otherwise.
const ready_words = 1 << 10
const most_ready_words = 1 << 15
const ample_ready_per_row = 8

// The rows may take this many words, besides a share of the answer's.
const spare_words = 9 << 16

pub fn product(shorter: Terms, longer: Terms, target: Target) -> Terms {
  proved require target.layout.can_hold_product(shorter.degree(), longer.degree())

  (layout, prime) = (target.layout, target.prime)
  (rows, outline_keys) = (shorter.flat(layout), outline_of(longer, layout))
  factors = rows.coefficients.map(value => Factor.new(value, prime))
  outline = Grid { layout, rows: rows.keys, columns: outline_keys }
  all = Product { outline, factors, longer, prime, ranking: Ranking.new(shorter, longer, layout) }

  cells = shorter.size * longer.size
  count = min(cells / fewest_band_cells, grid.most_parts(cells, layout))
  bands = outline.bands(outline.every_cell(), count)
  var answer = Terms.new(layout), done = 0
  while done < bands.size {
    decreases bands.size - done

    // A difference is part of a division, which has no limit on its memory.
    limit = if target.minuend is none { most_at_once(shorter.size, answer) } else { none }
    wave = bands[done..].first_items(limit else bands.size)
    answer.append(target.join(wave, at => match layout.words {
      1 => all.sum_within<1>(wave[at])
      2 => all.sum_within<2>(wave[at])
      else => all.sum_within<0>(wave[at])
    }))

    done += wave.size
  }

  answer
}

// With very many rows, fewer cores work until the answer is long enough to be allowed four heaps.
// This returns none once it is.
fn most_at_once(rows: Size, answer: Terms) -> Size? {
  claim result != 0

  words = answer.layout.words
  (shared, per_heap) = (rows * (3 + words), rows * (11 + words))
  heaps = (spare_words + answer.size * words / 16 - shared) / max(per_heap, 1)
  if heaps < 4 { max(heaps, 1) } else { none }
}

fn outline_of(longer: Terms, layout: Layout) -> List<u64> {
  count = longer.size.ceil_div(outline_step)
  var keys = List.filled(count * layout.words, u64(0))
  for at in 0..count {
    layout.repack(longer.layout, longer.key(at * outline_step), edit keys.chunk(at, layout.words))
  }

  keys
}

// A node has as many of its key's fields as fit, with their unused bits squeezed out, and then its
// row. Each field here comes with its shift in the node.
type Ranking { fields: List<(Field, Shift)>, row_mask: Int, is_exact: Bool }

// The last exponent is never needed, since it follows from the degree and the rest.
fn Ranking.new(shorter: Terms, longer: Terms, layout: Layout) -> Ranking {
  (in_rows, in_columns) = (Survey.of_all(shorter), Survey.of_all(longer))
  var highest: List<(Field, u64)> = [
    (layout.degree_field(), u64(shorter.degree() + longer.degree())),
  ]
  for variable, field in layout.fields() {
    exponent = in_rows.highest_in(shorter.layout.field(variable))
      + in_columns.highest_in(longer.layout.field(variable))
    if exponent > 0 { highest.push((field, exponent)) }
  }

  row_bits = index_bits(shorter.size)
  var fields = List<(Field, Shift)>(), shift = node_bits
  for (field, value) in highest[..highest.size - 1] {
    shift -= value.bit_width()
    if shift < row_bits { break }
    fields.push((field, shift))
  }

  Ranking { is_exact: fields.size == highest.size - 1, fields, row_mask: (1 << row_bits) - 1 }
}

// `factors` has the rows' coefficients.
type Product {
  outline: Grid,
  factors: [Factor],
  longer: read Terms,
  prime: Modulus,
  ranking: Ranking,
}

simd fn Product.sum_within<fixed>(self, band: Band) -> Terms {
  spans = @spans_within(band)
  cells = grid.cell_count(spans)
  var rows = Rows<fixed>.new(self, spans)
  var out = Writer.guessing(@outline.layout, @prime, buffer_terms), total: u64 = 0
  var scratch = @outline.layout.constant_key()
  edit key = scratch[..@outline.layout.words_as<fixed>()]
  for _ in 0..cells {
    row = rows.heap.top & @ranking.row_mask
    cell = rows.ready[row].next

    // A new key finishes the term before it. A zero isn't stored, so this needs no branch.
    finished = total * u64(rows.keys.chunk(cell, key.size) != key)
    out.push_by<fixed>(at => key[at], finished)
    key.copy_from(rows.keys.chunk(cell, key.size))
    total = modular.add(total - finished, rows.coefficients[cell], @prime)

    rows.ready[row].next += 1
    rows.offer(row, self)
  }

  out.push(key, total)
  out.finish()
}

// Returns the columns that each row has in a band, if it has any.
fn Product.spans_within(self, band: Band) -> List<Span> {
  var spans = @outline.every_cell()
  for edit span in spans {
    (span.column, span.end) = (@first_below(span, band.high), @first_below(span, band.low))
  }

  spans.retain(span => span.column < span.end)
  spans
}

// Takes a whole row of the outline, and returns the first column whose cell is below a key.
fn Product.first_below(self, span: Span, key: [u64]) -> Size {
  steps = @outline.first_below(span, key)
  var low = max(0, steps - 1) * outline_step, high = min(steps * outline_step, @longer.size)
  while low < high {
    middle = (low + high) / 2
    var cell = @longer.key_in(@outline.layout, middle)
    for at, word in @outline.rows.chunk(span.row, key.size) { cell[at] += word }
    if is_greater(key, cell) { high = middle } else { low = middle + 1 }
  }

  low
}

// The rows of one band.
type Rows<fixed> {
  // The cells that haven't been worked out yet.
  spans: List<Span>,
  // Each row has room in the next three lists for this many that have.
  room: Size,
  keys: List<u64>,
  coefficients: List<u64>,
  nodes: List<Int>,
  ready: List<Ready>,
  heap: Tournament,
  columns: Flat = Flat {},
}

// Where a row's cells are that have been worked out, but not yet added up.
type Ready { next: Int = 0, end: Int = 0 }

inline fn Rows.new(product: Product, take spans: List<Span>) -> Rows<fixed> {
  words = product.outline.layout.words
  row_words = words * product.factors.size
  room = max(ready_words / row_words, (most_ready_words / row_words).clamp(1, ample_ready_per_row))
  var rows = Rows<fixed> {
    room,
    keys: List.filled(spans.size * room * words, u64(0)),
    coefficients: List.filled(spans.size * room, u64(0)),
    nodes: List.filled(spans.size * room, absent),
    ready: List.filled(spans.size, Ready {}),
    heap: Tournament.new(spans.size),
    spans,
  }

  for row in 0..spans.size { rows.offer(row, product) }
  rows
}

// Puts a row's next cell in the heap.
inline fn Rows.offer(edit self, row: Int, product: Product) {
  if @ready[row].next == @ready[row].end { @work_out(row, product) }

  (keys, ready) = (@keys[..], @ready[..])
  node = if ready[row].next == ready[row].end { absent } else { @nodes[ready[row].next] }
  if product.ranking.is_exact { return @heap.put(row, node, (a, b) => max(a, b)) }

  (words, mask) = (product.outline.layout.words_as<fixed>(), product.ranking.row_mask)
  @heap.put(row, node, (a, b) => {
    if (a | mask) != (b | mask) or a == absent { return max(a, b) }
    (first, second) = (ready[a & mask].next, ready[b & mask].next)
    if is_greater(keys.chunk(first, words), keys.chunk(second, words)) { a } else { b }
  })
}

// Fills a row's room with its next cells, if it has any left.
simd fn Rows.work_out(edit self, row: Int, product: Product) {
  (layout, span, start) = (product.outline.layout, @spans[row], row * @room)
  (words, count) = (layout.words_as<fixed>(), min(@room, span.end - span.column))
  @columns.load(product.longer, span.column, span.column + count, layout)

  (cells, factor) = (Grid { ..product.outline, columns: @columns.keys }, product.factors[span.row])
  edit keys = @keys[start * words..(start + count) * words]
  for column, value in @columns.coefficients {
    @coefficients[start + column] = factor.times(value, product.prime)
    for at, edit word in keys.chunk(column, words) {
      word = cells.word<fixed>(span.row, column, at)
    }
  }

  edit nodes = @nodes[start..start + count]
  nodes.fill(row)
  for (field, shift) in product.ranking.fields {
    for at, edit node in nodes {
      node |= Int(field.of(keys[at * words + field.word]) << shift)
    }
  }

  @spans[row].column += count
  @ready[row] = Ready { next: start, end: start + count }
}
