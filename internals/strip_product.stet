// Multiplies long, dense factors by taking each pair of strips through the heap.
//
// The factors are read from their own pages, in whatever layouts they have. So the working space is
// a few words for each strip, and a small table for each core.

import ./grid { Band, Grid, Span }
import ./layout { Layout, Shift }
import ./modular { Factor, Modulus }
import ./ruler { Ruler, most_positions }
import ./strips { Cell, Source, Strip, Strips, is_higher, most_bits }
import ./sums { Block, Sums }
import ./target { Target }
import ./terms { Terms, Writer, buffer_terms }
import ./tiles { Tiling }

// Only the narrowest strips are tiled, since tiles take much more memory for each slot. They take
// the most if the prime needs three limbs.
fn fewest_bits(prime: Modulus) -> Shift {
  if prime < 1 << 40 { 11 } else { 10 }
}

// Tiles are made afresh for each pair of strips, so each term has to be used this often.
const tiled_cells_per_term = 100

// Each core's heap has an entry for each strip of one factor, which may have this many. So may the
// other, or one for every so many of its terms.
const most_rows = 1 << 14
const terms_per_column = 8

// Going term by term costs at least this much for each pair of terms, if a factor is long.
pub const most_cost_per_cell = 18.0

// Each band repeats the last table of the band above, so it should have this many of its own.
const tables_per_band = 8

// Products whose terms are merged may have this many slots in a strip of each, between them.
const most_merged_bits = 14

// They may also keep this many bytes of loaded strips for each factor.
const most_kept_bytes = 3 << 18

pub type Product { pub readonly ruler: Ruler, rows: Strips, columns: Strips }

// Returns none if the terms are too far apart.
pub fn Product.of(shorter: Terms, longer: Terms, prime: Modulus) -> Product? {
  product = try Product.cut(Source { terms: shorter }, Source { terms: longer }, 1, prime)
  if product.cost() > most_cost_per_cell * F64(product.cells()) { none } else { product }
}

// Returns none if the strips wouldn't fit in a share of the working space, which this many products
// need at once.
pub fn Product.cut(shorter: Source, longer: Source, shares: Size, prime: Modulus) -> Product? {
  from shorter, longer

  ruler = try Ruler.new(shorter.bounds().times(longer.bounds()))
  most = max(most_rows / shares, longer.size() / terms_per_column)
  widest = min(most_bits, most_merged_bits - u64(shares - 1).bit_width())
  var columns = try Strips.narrowest(longer, ruler, fewest_bits(prime), most, widest)
  var rows = try Strips.of(shorter, ruler, columns.bits, most)
  if rows.count() > columns.count() { swap(edit rows, edit columns) }
  if rows.count() > most_rows / shares { none } else { Product { ruler, rows, columns } }
}

// Saves loading the strips again and again, as far as a share of the working space allows.
pub fn Product.keep_strips(edit self, shares: Size, prime: Modulus) {
  @rows.keep(most_kept_bytes / shares, prime)
  @columns.keep(most_kept_bytes / shares, prime)
}

fn Product.cells(self) -> Int { @rows.source.size() * @columns.source.size() }

pub fn Product.width(self) -> Size { 1 << @rows.bits }

// This is in the same rough nanoseconds as the costs of blocks, and affects only speed.
pub fn Product.cost(self) -> F64 {
  loaded = @rows.count() * @columns.terms_to_load() + @columns.count() * @rows.terms_to_load()
  per_load = 2.0 + 1.5 * F64(@ruler.variables().size)
  1.2 * F64(@cells()) + per_load * F64(loaded) + 60.0 * F64(@rows.count() * @columns.count())
}

// Returns how many bands the product is worth.
pub fn Product.band_count(self) -> Int {
  (@rows.count() + @columns.count()).ceil_div(tables_per_band).round_up(4)
}

// A strip's number serves as its key, in a layout that has just one field.
pub fn Product.outline(self) -> Grid {
  Grid { layout: Layout.new(0, 0), rows: @rows.numbers, columns: @columns.numbers }
}

pub fn Product.work_out(self, target: Target) -> Terms {
  (layout, prime, outline) = (target.layout, target.prime, @outline())
  count = min(@band_count(), grid.most_parts(@cells(), layout))
  (spans, gauge) = (outline.every_cell(), @ruler.gauge(layout))
  bands = outline.bands(spans, count)
  target.finish(Terms.from_parts(layout, bands.size, at => {
    high = if at == 0 { most_positions } else { Int(bands[at].high[0]) * @width() }
    var walk = @walk(spans, Int(bands[at].low[0]) * @width(), high, prime)
    var tables = Tables.new(@width(), prime)
    var out = Writer.guessing(layout, prime, buffer_terms), key = layout.constant_key()
    while not walk.is_done() {
      @step(edit walk, edit tables, prime, (position, coefficient) => {
        @ruler.write_key(position, gauge, layout, edit key)
        out.push(key, coefficient)
      })
    }

    out.finish()
  }))
}

// Goes down the product's terms whose positions are below `high`, and not below `low`. Each strip
// of those is the lower half of its own table, which is carried, plus the upper half of the next.
pub type Walk {
  low: Int,
  high: Int,
  width: Size,
  heap: Heap<Cell>,
  number: Int = 0,
  carried: Strip,
}

// `spans` has every cell of the outline.
pub fn Product.walk(self, spans: [Span], low: Int, high: Int, prime: Modulus) -> Walk {
  width = @width()
  feeding = Band { high: [u64(high.ceil_div(width))], low: [u64(max(low / width - 1, 0))] }
  firsts = @outline().within(spans, feeding).map(span => @cell(span.row, span.column))
  Walk { low, high, width, heap: Heap.of(firsts, is_higher), carried: Strip.new(prime) }
}

// Returns the number of the next table that has any of the walk's terms.
fn Walk.next_number(self) -> Int? {
  number = if @carried.size() > 0 { @number - 1 } else { try @heap.peek()?.number }
  if number + 1 < @low / @width { none } else { number }
}

pub fn Walk.is_done(self) -> Bool { @next_number() is none }

// A core's working space. It's empty between steps, so several walks can share it.
pub type Tables { sums: Sums, row: Strip, column: Strip }

pub fn Tables.new(width: Size, prime: Modulus) -> Tables {
  sums = Sums.new(2 * width, prime, List<Factor>())
  Tables { sums, row: Strip.new(prime), column: Strip.new(prime) }
}

// Passes `visit` the position and the coefficient of each of the walk's terms in its next strip.
pub inline fn Product.step(
  self,
  edit walk: Walk,
  edit tables: Tables,
  prime: Modulus,
  visit: fn(Int, u64),
) {
  number = walk.next_number() else panic("the walk isn't done")
  (width, low, high) = (walk.width, walk.low, walk.high)
  walk.number = number
  walk.carried.move_into(edit tables.sums, width)
  while walk.heap.peek()?.number == number and walk.heap.pop(is_higher) is some(cell) {
    @rows.load_unless_kept(cell.row, edit tables.row)
    @columns.load_unless_kept(cell.column, edit tables.column)
    (row, column) = (@rows.block(cell.row, tables.row), @columns.block(cell.column, tables.column))
    @add_product(row, column, prime, edit tables.sums)
    if cell.column + 1 < @columns.count() {
      walk.heap.push(@cell(cell.row, cell.column + 1), is_higher)
    }
  }

  tables.sums.drain((slot, coefficient) => {
    if slot < width { return walk.carried.push(slot, coefficient) }
    position = number * width + slot
    if low <= position < high { visit(position, coefficient) }
  })
}

fn Product.cell(self, row: Size, column: Size) -> Cell {
  Cell { number: Int(@rows.numbers[row] + @columns.numbers[column]), row, column }
}

simd fn Product.add_product(self, a: Block, b: Block, prime: Modulus, edit sums: Sums) {
  if @rows.bits <= fewest_bits(prime)
      and a.slots.size * b.slots.size >= tiled_cells_per_term * (a.slots.size + b.slots.size)
      and Tiling.of([a], [b], prime) is some(tiling) {
    // Each tiling has its own limbs, so its sums are reduced before they join the others.
    var tiled = Sums.new(2 << @rows.bits, prime, tiling.weights), reduced = Strip.new(prime)
    tiled.add_tiled(a, b, tiling, 0, 0)
    tiled.drain((slot, coefficient) => reduced.push(slot, coefficient))
    reduced.move_into(edit sums, 0)
  } else {
    sums.add_product(a, b)
  }
}
