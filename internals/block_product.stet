// Multiplies by taking each pair of blocks through the heap, in place of each pair of terms.
//
// The heap brings together all the pairs that land in one block of the result. Their terms are
// added up by slot, and the block is written out before the next is begun.

import ./grid { Band, Grid, Span }
import ./layout { Field, Layout }
import ./merging { Merger }
import ./modular { Factor, Modulus }
import ./page { Page, is_narrow }
import ./shape { Axis, Shape, most_slots }
import ./sums { Block, Sums }
import ./survey { Survey }
import ./target { Target }
import ./terms { Terms, Writer, buffer_terms }
import ./tiles { Tiling }
import ./workers

// Below this many pairs of terms, even looking for a shape would be much of the work.
pub const fewest_block_cells = 1 << 12

// With a shorter factor, each window wouldn't be used often enough to pay for making it.
const fewest_tiled = 256

// Each core has a table of its own. To keep those small beside the result, a table has at most this
// many slots, or one for every so many pairs of terms.
const ample_slots = 1 << 13
const cells_per_slot = 512

// One product's factors may have this many blocks. A row counts as three, since it also takes
// memory on each core.
const most_blocks_kept = 40_000

// Two polynomials to multiply. Neither is zero.
pub data Pair { rows: read Terms, columns: read Terms }

// The axes that suit some pairs best, and the field of the last variable that they use. The cost is
// in rough nanoseconds, and affects only speed.
pub type Plan { axes: List<Axis>, last: Field, pub readonly cost: F64 }

// Returns none if blocks are no quicker than going term by term. The layout is the result's, and
// the pairs needn't be in it yet.
pub fn Plan.of(pairs: [Pair], layout: Layout) -> Plan? {
  if not pairs.all(pair => layout.can_hold_product(pair.rows.degree(), pair.columns.degree())) {
    panic("the fields are too narrow for a product")
  }

  if cells_in(pairs) < fewest_block_cells { return none }
  best_plan(survey_factors(pairs, layout), cells_in(pairs), layout)
}

// Returns the sum of the pairs' products. By now they have to be in the result's layout.
pub fn Plan.work_out(self, pairs: [Pair], target: Target) -> Terms {
  sum_in_shape(pairs, sheets_of(pairs), Shape.new(target.layout, @axes, @last), target)
}

fn cells_in(pairs: [Pair]) -> Int { pairs.sum(pair => pair.rows.size * pair.columns.size) }

fn terms_in(pairs: [Pair]) -> Int { pairs.sum(pair => pair.rows.size + pair.columns.size) }

fn sum_in_shape(pairs: [Pair], sheets: [Sheet], shape: Shape, target: Target) -> Terms {
  (layout, prime) = (target.layout, target.prime)
  cuts = workers.filled_by(sheets.size, terms_in(pairs), at => {
    if layout.words == 1 {
      cut<1>(sheets[at].page, shape, prime)
    } else {
      cut<0>(sheets[at].page, shape, prime)
    }
  })

  var rows = Blocks {}, columns = Blocks {}
  for at, sheet in sheets {
    edit side = if sheet.factor % 2 == 0 { rows } else { columns }
    side.add(at, cuts[at], sheet.factor / 2)
  }

  spans = spans_of_pairs(rows.ends, columns.ends)
  cells = Grid { layout, rows: rows.keys, columns: columns.keys }
  merger = if layout.words == 1 {
    Merger.new<1>(cells, columns.ends)
  } else {
    Merger.new<0>(cells, columns.ends)
  }

  var product = Product {
    cells,
    spans,
    merger,
    sheets,
    cuts,
    rows: rows.places,
    columns: columns.places,
    shape,
    prime,
  }

  if pairs is [only] and only.rows.size >= fewest_tiled { product.tiling = product.best_tiling() }

  // A band has to be worth clearing a table and searching each row for.
  band_cells = 4 * shape.slots + 128 * spans.size + (1 << 14)
  bands =
    cells.bands(spans, min(cells_in(pairs) / band_cells, grid.most_parts(cells_in(pairs), layout)))
  target.join(bands, at => product.sum_within(bands[at]))
}

// Whether a polynomial's products with others like it would often share their keys.
pub fn is_dense(terms: Terms) -> Bool {
  if terms.size * terms.size < fewest_block_cells { return false }

  survey = Survey.of_all(terms)
  best_plan([survey, survey], terms.size * terms.size, terms.layout) is not none
}

// One page of a factor. The first pair's factors are numbered 0 and 1, the next pair's 2 and 3.
type Sheet { factor: Int, page: read Page }

fn sheets_of(pairs: [Pair]) -> List<Sheet> {
  var sheets = List<Sheet>()
  for at, pair in pairs {
    for placed in pair.rows.placed_pages() {
      sheets.push(Sheet { factor: 2 * at, page: placed.page })
    }

    for placed in pair.columns.placed_pages() {
      sheets.push(Sheet { factor: 2 * at + 1, page: placed.page })
    }
  }

  sheets
}

fn survey_factors(pairs: [Pair], layout: Layout) -> List<Survey> {
  workers.filled_by(2 * pairs.size, terms_in(pairs), at => {
    factor = if at % 2 == 0 { pairs[at / 2].rows } else { pairs[at / 2].columns }
    Survey.of_all(factor).into_layout(layout)
  })
}

// All the pairs share one grid, in which a row only meets its own pair's columns.
fn spans_of_pairs(row_ends: [Size], column_ends: [Size]) -> List<Span> {
  var spans = List<Span>(), column: Size = 0
  for pair, end in column_ends {
    for row in spans.size..row_ends[pair] { spans.push(Span { row, column, end }) }
    column = end
  }

  spans
}

// Tries more and more axes. Those make fewer pairs of blocks, but a larger table to search.
fn best_plan(surveys: [Survey], cell_count: Int, layout: Layout) -> Plan? {
  used = List.filled_by(layout.variables, variable => variable).filter(variable => {
    surveys.any(survey => survey.bits_in(layout.field(variable)) != 0)
  })

  last = try used.last()

  // Four of the largest tables would take more memory than one product is allowed.
  largest = if surveys.size == 2 { most_slots / 2 } else { most_slots }
  room = (min(cell_count / cells_per_slot, most_slots) / layout.words).clamp(ample_slots, largest)

  // Each axis comes with the number of fields before its own.
  var candidates = used[..used.size - 1].reversed()
    .map(variable => (variable + 1, axis_of(layout.field(variable), surveys)))
  candidates.push((0, axis_of(layout.degree_field(), surveys)))

  var most_blocks = 1.0
  for (_, axis) in candidates { most_blocks *= F64(axis.size) }

  // The cost to beat is that of going term by term. Several products would then have to be added up
  // too.
  var slots = 1, best_count = 0
  var best_cost = (if surveys.size == 2 { 8.0 } else { 20.0 }) * F64(cell_count)
  for at, (fields, axis) in candidates[..max(1, candidates.size - 1)] {
    if axis.size > room / slots { break }
    slots *= axis.size
    if surveys is [rows, columns]
        and 3 * rows.runs(fields) + columns.runs(fields) > most_blocks_kept {
      continue
    }

    block_pairs = F64(block_pairs_of(surveys, fields))
    searching = min(block_pairs, most_blocks / F64(slots)) * F64(30 + slots / 100)
    adding = F64(cell_count) * (if slots <= 1 << 11 { 1.0 } else { 1.3 })
    if 35.0 * block_pairs + searching + adding < best_cost {
      (best_count, best_cost) = (at + 1, 35.0 * block_pairs + searching + adding)
    }
  }

  if best_count == 0 { return none }
  axes = candidates[..best_count].map(candidate => candidate.1)
  Plan { axes, last: layout.field(last), cost: best_cost }
}

fn block_pairs_of(surveys: [Survey], fields: Size) -> Int {
  var count = 0
  for pair in surveys.chunks(2) { count += pair[0].runs(fields) * pair[1].runs(fields) }
  count
}

fn axis_of(field: Field, surveys: [Survey]) -> Axis {
  var highest: u64 = 0, bits: u64 = 0
  for pair in surveys.chunks(2) {
    highest = max(highest, pair[0].highest_in(field) + pair[1].highest_in(field))
    bits |= pair[0].bits_in(field) | pair[1].bits_in(field)
  }

  Axis.new(field, highest, bits)
}

// A page, cut into blocks. Each block has a key, and runs from its start to the next one's.
type Cut { slots: List<u32>, keys: List<u64>, starts: List<u32>, narrowed: List<u16> }

simd fn cut<fixed>(page: Page, shape: Shape, prime: Modulus) -> Cut {
  words = shape.layout.words_as<fixed>()
  slots = shape.slots_of<fixed>(page.keys)
  var keys = List<u64>(), starts = List<u32>(), at = 0
  while at < slots.size {
    first = page.keys.chunk(at, words)
    for word in 0..words {
      keys.push(u64(Int(first[word]) - shape.offset<fixed>(slots[at], word)))
    }

    starts.push(u32(at))
    at += 1
    while at < slots.size and shape.share_a_block(first, page.keys.chunk(at, words)) { at += 1 }
  }

  starts.push(u32(at))

  // A short page keeps wide coefficients whatever the prime is.
  narrowed = if is_narrow(prime) { page.wide.map(value => u16(value)) } else { List<u16>() }
  Cut { slots, keys, starts, narrowed }
}

// The blocks of every pair's rows, or of every pair's columns. `ends` says where each pair's stop.
type Blocks { keys: List<u64> = [], places: List<Place> = [], ends: List<Size> = [] }

type Place { sheet: u32, start: u32, end: u32 }

fn Blocks.add(edit self, sheet: Int, blocks: Cut, pair: Int) {
  @keys.extend(blocks.keys)
  for at in 1..blocks.starts.size {
    @places.push(Place { sheet: u32(sheet), start: blocks.starts[at - 1], end: blocks.starts[at] })
  }

  @ends.grow_to(pair + 1, 0)
  @ends[pair] = @places.size
}

// A grid of blocks, and where to find their terms.
type Product {
  cells: Grid,
  spans: [Span],
  merger: Merger,
  sheets: [Sheet],
  cuts: [Cut],
  rows: [Place],
  columns: [Place],
  shape: read Shape,
  prime: Modulus,
  tiling: Tiling? = none,
}

fn Product.best_tiling(self) -> Tiling? {
  // The memory is reckoned for four cores, and a core only fills its table if it gets a block.
  slots = @shape.slots * min(4, @rows.size * @columns.size)
  (rows, columns) = (@rows.map(place => @block(place)), @columns.map(place => @block(place)))
  Tiling.of(rows, columns, @prime, slots)
}

fn Product.sum_within(self, band: Band) -> Terms {
  weights = @tiling?.weights else List<Factor>()
  var sums = Sums.new(@shape.slots, @prime, weights)
  var out = Writer.guessing(@cells.layout, @prime, buffer_terms)
  @merger.merge<0, 0>(@cells, @cells.within(@spans, band), (row, column, is_last) => {
    (a, b) = (@block(@rows[row]), @block(@columns[column]))
    match @tiling {
      some(tiling) => sums.add_tiled(a, b, tiling, row, column)
      none => sums.add_product(a, b)
    }

    if not is_last { return }
    if @cells.layout.words == 1 {
      @write_block<1>(row, column, edit sums, edit out)
    } else {
      @write_block<0>(row, column, edit sums, edit out)
    }
  })

  out.finish()
}

inline fn Product.block(self, place: Place) -> Block {
  page = @sheets[place.sheet].page
  blocks = @cuts[place.sheet]
  slots = blocks.slots[place.start..place.end]
  if not is_narrow(@prime) {
    return Block { slots, narrow: page.narrow, wide: page.wide[place.start..place.end] }
  }

  narrow = if page.narrow.is_empty() { blocks.narrowed[..] } else { page.narrow[..] }
  Block { slots, narrow: narrow[place.start..place.end], wide: page.wide[..0] }
}

simd fn Product.write_block<fixed>(self, row: Int, column: Int, edit sums: Sums, edit out: Writer) {
  first_word = @cells.word<fixed>(row, column, 0)
  sums.drain((slot, coefficient) => {
    out.push_by<fixed>(at => {
      word = if at == 0 { first_word } else { @cells.word<fixed>(row, column, at) }
      u64(Int(word) + @shape.offset<fixed>(slot, at))
    }, coefficient)
  })
}
