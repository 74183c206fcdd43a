// Multiplies long, dense factors by taking each pair of strips through the heap.
//
// The factors are read from their own pages, in whatever layouts they have. So the working space is
// a few words for each strip, and a small table for each core.

import ./grid { Band, Grid }
import ./layout { Layout, Shift }
import ./modular { Factor, Modulus }
import ./ruler { Bounds, Ruler }
import ./strips { Cell, Strip, Strips, is_higher }
import ./sums { Sums }
import ./target { Target }
import ./terms { Terms, Writer, buffer_terms }
import ./tiles { Tiling }

// Only the narrowest strips are tiled, since tiles take much more memory for each slot. They take
// the most if the prime needs three limbs.
fn fewest_bits(prime: Modulus) -> Shift {
  if prime < 1 << 40 { 11 } else { 10 }
}

// Tiles are made afresh for each pair of strips, so each term has to be used this often.
const tiled_cells_per_term = 100

// Each core's heap has an entry for each strip of one factor, which may have this many. So may the
// other, or one for every so many of its terms.
const most_rows = 1 << 14
const terms_per_column = 8

// Going term by term costs at least this much for each pair of terms, if a factor is long.
const most_cost_per_cell = 18.0

// Each band repeats the last table of the band above, so it should have this many of its own.
const tables_per_band = 8

pub type Product { ruler: Ruler, rows: Strips, columns: Strips }

// Returns none if the terms are too far apart.
pub fn Product.of(shorter: Terms, longer: Terms, prime: Modulus) -> Product? {
  ruler = try Ruler.new(Bounds.of(shorter).times(Bounds.of(longer)))
  most = max(most_rows, longer.size / terms_per_column)
  var columns = try Strips.narrowest(longer, ruler, fewest_bits(prime), most)
  var rows = try Strips.of(shorter, ruler, columns.bits, most)
  if rows.count() > columns.count() { swap(edit rows, edit columns) }
  if rows.count() > most_rows { return none }

  product = Product { ruler, rows, columns }
  if product.cost() > most_cost_per_cell * F64(product.cells()) { none } else { product }
}

fn Product.cells(self) -> Int { @rows.terms.size * @columns.terms.size }

// This is in the same rough nanoseconds as the costs of blocks, and affects only speed.
pub fn Product.cost(self) -> F64 {
  loaded = @rows.count() * @columns.terms.size + @columns.count() * @rows.terms.size
  per_load = 2.0 + 1.5 * F64(@ruler.variables().size)
  1.2 * F64(@cells()) + per_load * F64(loaded) + 60.0 * F64(@rows.count() * @columns.count())
}

pub fn Product.work_out(self, target: Target) -> Terms {
  // A strip's number serves as its key, in a layout that has just one field.
  outline = Grid { layout: Layout.new(0, 0), rows: @rows.numbers, columns: @columns.numbers }
  tables = @rows.count() + @columns.count()
  count =
    min(tables.ceil_div(tables_per_band).round_up(4), grid.most_parts(@cells(), target.layout))
  spans = outline.every_cell()
  bands = outline.bands(spans, count)
  target.finish(Terms.from_parts(target.layout, bands.size, at => {
    feeding = Band { ..bands[at], low: [max(bands[at].low[0], 1) - 1] }
    firsts = outline.within(spans, feeding).map(span => @cell(span.row, span.column))
    @sum_within(bands[at], firsts, target.layout, target.prime)
  }))
}

// Returns the strips that have a band's numbers. Each is the lower half of its own table, plus the
// upper half of the next table down. `firsts` has each row's first cell in those tables.
fn Product.sum_within(
  self,
  band: Band,
  take firsts: List<Cell>,
  layout: Layout,
  prime: Modulus,
) -> Terms {
  (width, gauge) = (1 << @rows.bits, @ruler.gauge(layout))
  (low, high) = (band.low[0], band.high[0])
  var heap = Heap.of(firsts, is_higher)
  var out = Writer.guessing(layout, prime, buffer_terms), key = layout.constant_key()
  var sums = Sums.new(2 * width, prime, List<Factor>()), number = 0
  var a = Strip.new(prime), b = Strip.new(prime), carried = Strip.new(prime)
  loop {
    number = if carried.size() > 0 { number - 1 } else { heap.peek()?.number else break }
    if number + 1 < low { break }

    carried.move_into(edit sums, width)
    while heap.peek()?.number == number and heap.pop(is_higher) is some(cell) {
      @rows.load(cell.row, edit a)
      @columns.load(cell.column, edit b)
      @add_product(a, b, prime, edit sums)
      if cell.column + 1 < @columns.count() {
        heap.push(@cell(cell.row, cell.column + 1), is_higher)
      }
    }

    sums.drain((slot, coefficient) => {
      if slot < width { return carried.push(slot, coefficient) }
      if number + 1 == high { return }
      @ruler.write_key(number * width + slot, gauge, layout, edit key)
      out.push(key, coefficient)
    })
  }

  out.finish()
}

fn Product.cell(self, row: Size, column: Size) -> Cell {
  Cell { number: Int(@rows.numbers[row] + @columns.numbers[column]), row, column }
}

simd fn Product.add_product(self, a: Strip, b: Strip, prime: Modulus, edit sums: Sums) {
  if @rows.bits <= fewest_bits(prime)
      and a.size() * b.size() >= tiled_cells_per_term * (a.size() + b.size())
      and Tiling.of([a.block()], [b.block()], prime) is some(tiling) {
    // Each tiling has its own limbs, so its sums are reduced before they join the others.
    var tiled = Sums.new(2 << @rows.bits, prime, tiling.weights), reduced = Strip.new(prime)
    tiled.add_tiled(a.block(), b.block(), tiling, 0, 0)
    tiled.drain((slot, coefficient) => reduced.push(slot, coefficient))
    reduced.move_into(edit sums, 0)
  } else {
    sums.add_product(a.block(), b.block())
  }
}
