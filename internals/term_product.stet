// Multiplies by taking each pair of terms through the heap, which suits any factors.

import ./grid { Band, Grid, Span, every_cell }
import ./key_heap { lanes }
import ./layout { Layout }
import ./merging { Merger }
import ./modular { Factor, Modulus }
import ./terms { Flat, Terms }

// A band has at least this many cells, in all and for each row, so that finding its edges is a
// small part of its work.
const band_cells = 1 << 14
const band_cells_per_row = 32

// A factor of up to this many terms is copied whole. With a longer one, each band copies only the
// terms that it needs, and finds them in an outline that has one key in every `outline_step`.
const longest_copy = 1 << 13
const outline_step = 32

// The layout has to be wide enough for the product, and neither factor may be zero.
pub fn product(shorter: Terms, longer: Terms, layout: Layout, prime: Modulus) -> Terms {
  rows = shorter.flat(layout)
  factors = rows.coefficients.map(coefficient => Factor.new(coefficient, prime))
  count = shorter.size * longer.size / max(band_cells, band_cells_per_row * shorter.size)
  var out = Terms.new(layout)
  if longer.size <= longest_copy {
    columns = longer.flat(layout)
    cells = Grid { layout, rows: rows.keys, columns: columns.keys }
    Product.new(cells, factors, columns.coefficients, prime)
      .sum(every_cell(shorter.size, longer.size), edit out)
    return out
  }

  var sample = Flat {}
  for at in 0..longer.size by outline_step { longer.copy_to(at, at + 1, layout, edit sample) }
  outline = Grid { layout, rows: rows.keys, columns: sample.keys }
  for band in outline.bands(every_cell(shorter.size, sample.coefficients.size), count) {
    columns = columns_near(band, outline, longer)
    cells = Grid { ..outline, columns: columns.keys }
    spans = cells.within(every_cell(shorter.size, columns.coefficients.size), band)
    if not spans.is_empty() {
      Product.new(cells, factors, columns.coefficients, prime).sum(spans, edit out)
    }
  }

  out
}

// Returns every column that has a cell in a band, and a few beside those.
fn columns_near(band: Band, outline: Grid, longer: Terms) -> Flat {
  words = outline.layout.words
  var columns = Flat {}, copied = 0
  for span in reverse every_cell(outline.rows.size / words, outline.columns.size / words) {
    start = max(copied, (outline.first_below(span, band.high) - 1) * outline_step)
    copied = min(longer.size, outline.first_below(span, band.low) * outline_step)
    longer.copy_to(start, copied, outline.layout, edit columns)
  }

  columns
}

// A grid, with the coefficients of its rows and its columns.
type Product { cells: Grid, merger: Merger, factors: [Factor], coefficients: [u64], prime: Modulus }

fn Product.new(cells: Grid, factors: [Factor], coefficients: [u64], prime: Modulus) -> Product {
  ends: [Size; 1] = [coefficients.size]
  merger = if cells.layout.words == 1 {
    Merger.new<1>(cells, ends)
  } else {
    Merger.new<0>(cells, ends)
  }

  Product { cells, merger, factors, coefficients, prime }
}

// Adds up the cells of one band.
fn Product.sum(self, spans: [Span], edit out: Terms) {
  match @cells.layout.words {
    1 => @sum_in_best_heap<1>(spans, edit out)
    2 => @sum_in_best_heap<2>(spans, edit out)
    else => @sum_in_best_heap<0>(spans, edit out)
  }
}

fn Product.sum_in_best_heap<fixed>(self, spans: [Span], edit out: Terms) {
  match if @merger.is_exact { spans.size.ceil_div(lanes) } else { 0 } {
    1..=2 => @merged<fixed, 2>(spans, edit out)
    3..=4 => @merged<fixed, 4>(spans, edit out)
    5..=8 => @merged<fixed, 8>(spans, edit out)
    else => @merged<fixed, 0>(spans, edit out)
  }
}

simd fn Product.merged<fixed, vectors>(self, spans: [Span], edit out: Terms) {
  var total: u64 = 0, key = @cells.layout.constant_key()
  @merger.merge<vectors>(@cells, spans, (row, column, is_last) => {
    total = modular.add(total, @factors[row].times(@coefficients[column], @prime), @prime)

    // A zero isn't stored, so this needs no branch.
    finished = total * u64(is_last)
    for at, edit word in key { word = @cells.word<fixed>(row, column, at) }
    out.push(key, finished)
    total -= finished
  })
}
