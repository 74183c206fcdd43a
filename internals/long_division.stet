// Finds a quotient and its remainder in one pass.
//
// It goes down the terms of dividend - quotient * divisor without ever building that polynomial.
// Each one goes to the quotient if the divisor's leading term divides it, and else to the
// remainder. The heap has a row for each other term of the divisor, and the quotient's terms are
// the columns.

import ./grid { Grid }
import ./key_heap { Tournament, absent, index_bits, node_bits }
import ./layout { Layout, Shift }
import ./modular { Factor, Modulus }
import ./terms { Flat, Terms, Writer }

// Returns the quotient and the remainder. The divisor fits in the dividend's layout, and neither is
// zero.
pub fn divide(dividend: Terms, divisor: Terms, prime: Modulus) -> (Terms, Terms) {
  divisor.with_flat(dividend.layout, (keys, coefficients) => match dividend.layout.words {
    1 => merged<1>(dividend, keys, coefficients, prime)
    2 => merged<2>(dividend, keys, coefficients, prime)
    else => merged<0>(dividend, keys, coefficients, prime)
  })
}

simd fn merged<fixed>(
  dividend: Terms,
  keys: [u64],
  coefficients: [u64],
  prime: Modulus,
) -> (Terms, Terms) {
  layout = dividend.layout
  words = layout.words_as<fixed>()
  leading = keys[..words]
  inverse = Factor.new(modular.inverse(coefficients[0], prime), prime)

  var products = Products<fixed>.new(keys, coefficients, layout, dividend.key(0)[0], prime)
  var quotient = Writer.new(layout, prime, 8)
  var remainder = Writer.new(layout, prime, dividend.size + coefficients.size)
  var scratch = layout.constant_key()
  edit key = scratch[..words]
  for placed in dividend.placed_pages() {
    page = placed.page
    is_last = placed.start + page.size() == dividend.size
    var at = 0
    while at < page.size() or (is_last and not products.is_empty()) {
      var coefficient: u64 = 0
      if at < page.size() and not products.has_above(page.keys.chunk(at, words)) {
        key.copy_from(page.keys.chunk(at, words))
        coefficient = page.coefficient(at)
        at += 1
      } else {
        for word in 0..words { key[word] = products.top_word(word) }
      }

      coefficient = products.subtract_from(coefficient, key)
      if coefficient != 0 and layout.divides(leading, key) {
        for word in 0..words { key[word] = layout.format.quotient(key[word], leading[word]) }
        coefficient = inverse.times(coefficient, prime)
        quotient.push_by<fixed>(word => key[word], coefficient)
        products.add_column(key, coefficient)
      } else {
        remainder.push_by<fixed>(word => key[word], coefficient)
      }
    }
  }

  (quotient.finish().narrowed(), remainder.finish().narrowed())
}

// The products of the quotient's terms and the divisor's that are still to be subtracted. A node
// has as much of its key's first word as fits, and then its row.
type Products<fixed> {
  layout: Layout,
  prime: Modulus,
  row_keys: [u64],
  rows: List<Row>,
  columns: Flat = Flat {},
  // How many rows have used up the columns. Those are the first rows, which have the largest keys.
  waiting: Size,
  heap: Tournament,
  row_mask: Int,
  row_bits: Shift,
  dropped_bits: Shift,
}

// `column` is the first that hasn't been taken from this row.
type Row { negated: Factor, column: Int = 0 }

// `highest` is the first word of the dividend's leading key.
inline fn Products.new(
  keys: [u64],
  coefficients: [u64],
  layout: Layout,
  highest: u64,
  prime: Modulus,
) -> Products<fixed> {
  // The leading term has no row, since its products are just the terms that the quotient cancels.
  rows = coefficients[1..].map(value => Row { negated: Factor.new(prime - value, prime) })
  row_bits = index_bits(rows.size)
  Products {
    layout,
    prime,
    row_keys: keys[layout.words..],
    waiting: rows.size,
    heap: Tournament.new(rows.size),
    rows,
    row_mask: (1 << row_bits) - 1,
    row_bits,
    dropped_bits: max(0, highest.bit_width() + row_bits - node_bits),
  }
}

inline fn Products.is_empty(self) -> Bool { @heap.top == absent }

inline fn Products.grid(self) -> Grid {
  Grid { layout: @layout, rows: @row_keys, columns: @columns.keys }
}

inline fn Products.cell(self, node: Int) -> (Int, Int) {
  (node & @row_mask, @rows[node & @row_mask].column)
}

inline fn Products.top_word(self, at: Int) -> u64 {
  (row, column) = @cell(@heap.top)
  @grid().word<fixed>(row, column, at)
}

inline fn Products.has_above(self, key: [u64]) -> Bool {
  if @is_empty() { return false }
  for at in 0..@layout.words_as<fixed>() {
    if @top_word(at) != key[at] { return @top_word(at) > key[at] }
  }

  false
}

// Takes every product that has this key, and subtracts it from a coefficient. None that's left may
// have a larger key.
inline fn Products.subtract_from(edit self, coefficient: u64, key: [u64]) -> u64 {
  var total = coefficient
  while not @is_empty() and every at in 0..key.size { @top_word(at) == key[at] } {
    (row, column) = @cell(@heap.top)
    total =
      modular.add(total, @rows[row].negated.times(@columns.coefficients[column], @prime), @prime)
    @rows[row].column += 1
    if column + 1 < @columns.coefficients.size {
      @put(row, @node(row, column + 1))
    } else {
      @put(row, absent)
      @waiting += 1
    }
  }

  total
}

inline fn Products.add_column(edit self, key: [u64], coefficient: u64) {
  for word in key { @columns.keys.push(word) }
  @columns.coefficients.push(coefficient)
  for row in 0..replace(edit @waiting, 0) { @put(row, @node(row, @rows[row].column)) }
  if @columns.coefficients.size % 4096 == 0 { @forget_passed_columns() }
}

// Drops the columns that every row has passed, once they're most of those that are kept.
inline fn Products.forget_passed_columns(edit self) {
  passed = @rows.last()?.column else @columns.coefficients.size
  if 2 * passed < @columns.coefficients.size { return }
  @columns.keys.remove_range(0, passed * @layout.words)
  @columns.coefficients.remove_range(0, passed)
  for edit row in @rows { row.column -= passed }
}

inline fn Products.node(self, row: Int, column: Int) -> Int {
  (Int(@grid().word<fixed>(row, column, 0) >> @dropped_bits) << @row_bits) | row
}

inline fn Products.put(edit self, row: Int, node: Int) {
  cells = Grid { layout: @layout, rows: @row_keys, columns: @columns.keys }
  (rows, mask) = (@rows[..], @row_mask)
  @heap.put(row, node, (a, b) => {
    if (a | mask) != (b | mask) or a == absent { return max(a, b) }
    if cells.is_above<fixed>((a & mask, rows[a & mask].column), (b & mask, rows[b & mask].column)) {
      a
    } else {
      b
    }
  })
}
