// Multiplies by taking each pair of terms through the heap, which suits any factors.

import ./grid { Band, Grid, Span }
import ./key_heap { lanes }
import ./long_product
import ./merging { Merger }
import ./modular { Factor, Modulus }
import ./terms { Terms, Writer, buffer_terms }
import ./target { Target }

// A band has at least this many cells, in all and for each row, so that finding its edges is a
// small part of its work.
const band_cells = 1 << 12
const band_cells_per_row = 32

// A smaller product isn't worth waking the other cores for.
const fewest_banded = 1 << 15

// A factor of up to this many terms is copied whole.
const longest_copy = 1 << 13

// Neither factor may be zero.
pub fn product(shorter: Terms, longer: Terms, target: Target) -> Terms {
  proved require target.layout.can_hold_product(shorter.degree(), longer.degree())

  count = shorter.size * longer.size / max(band_cells, band_cells_per_row * shorter.size)
  if count > 1 and shorter.size * longer.size >= fewest_banded {
    if longer.size > longest_copy { return long_product.product(shorter, longer, target) }
    return banded(shorter, longer, target, count)
  }

  layout = target.layout
  target.finish(shorter.with_flat(layout, (rows, row_coefficients) => {
    longer.with_flat(layout, (columns, coefficients) => {
      whole(Grid { layout, rows, columns }, row_coefficients, coefficients, target.prime)
    })
  }))
}

fn whole(cells: Grid, row_coefficients: [u64], coefficients: [u64], prime: Modulus) -> Terms {
  factors = row_coefficients.map(value => Factor.new(value, prime))
  var out = Writer.guessing(cells.layout, prime, factors.size * coefficients.size)
  Product.new(cells, factors, coefficients, prime).sum(cells.every_cell(), edit out)
  out.finish()
}

// A core takes several bands at a time if there are plenty, so that most of its pages are full.
fn banded(shorter: Terms, longer: Terms, target: Target, count: Size) -> Terms {
  (layout, prime) = (target.layout, target.prime)
  (rows, columns) = (shorter.flat(layout), longer.flat(layout))
  factors = rows.coefficients.map(value => Factor.new(value, prime))
  cells = Grid { layout, rows: rows.keys, columns: columns.keys }
  all = Product.new(cells, factors, columns.coefficients, prime)

  spans = cells.every_cell()
  bands = cells.bands(spans, count)
  batches =
    bands.chunks(bands.size.ceil_div(grid.most_parts(shorter.size * longer.size, layout))).list()
  extents = batches.map(batch => Band { high: batch[0].high, low: batch[batch.size - 1].low })
  target.join(extents, at => {
    var out = Writer.guessing(layout, prime, buffer_terms)
    for band in batches[at] { all.sum(cells.within(spans, band), edit out) }
    out.finish()
  })
}

// A grid, with the coefficients of its rows and its columns.
type Product { cells: Grid, merger: Merger, factors: [Factor], coefficients: [u64], prime: Modulus }

fn Product.new(cells: Grid, factors: [Factor], coefficients: [u64], prime: Modulus) -> Product {
  ends: [Size; 1] = [coefficients.size]
  merger = if cells.layout.words == 1 {
    Merger.new<1>(cells, ends)
  } else {
    Merger.new<0>(cells, ends)
  }

  Product { cells, merger, factors, coefficients, prime }
}

// Adds up the cells of one band.
fn Product.sum(self, spans: [Span], edit out: Writer) {
  match @cells.layout.words {
    1 => @sum_in_best_heap<1>(spans, edit out)
    2 => @sum_in_best_heap<2>(spans, edit out)
    3 => @merge<3, 0>(spans, edit out)
    4 => @merge<4, 0>(spans, edit out)
    else => @merge<0, 0>(spans, edit out)
  }
}

fn Product.sum_in_best_heap<fixed>(self, spans: [Span], edit out: Writer) {
  match if @merger.is_exact { spans.size.ceil_div(lanes) } else { 0 } {
    1..=2 => @merge<fixed, 2>(spans, edit out)
    3 => @merge<fixed, 3>(spans, edit out)
    4 => @merge<fixed, 4>(spans, edit out)
    5..=6 => @merge<fixed, 6>(spans, edit out)
    7..=8 => @merge<fixed, 8>(spans, edit out)
    else => @merge<fixed, 0>(spans, edit out)
  }
}

simd fn Product.merge<fixed, vectors>(self, spans: [Span], edit out: Writer) {
  var total: u64 = 0
  @merger.merge<fixed, vectors>(@cells, spans, (row, column, is_last) => {
    total = modular.add(total, @factors[row].times(@coefficients[column], @prime), @prime)

    // A zero isn't stored, so this needs no branch.
    finished = total * u64(is_last)
    out.push_by<fixed>(at => @cells.word<fixed>(row, column, at), finished)
    total -= finished
  })
}
