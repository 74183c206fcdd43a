// The terms of a product, one at a time and from the largest down.
//
// Picture a grid, with a row for each term of one factor and a column for each term of the other.
// Keys fall along every row and down every column, so a cell can't be the largest that's left until
// the cells above it and to its left have been taken. Only then does it enter the heap, which thus
// never holds two cells of one row or one column. This is Monagan and Pearce's method.

import ./key_heap { KeyHeap, no_row }
import ./layout { Layout }
import ./modular { Modulus }
import ./terms { Terms }

type Row {
  coefficient: u64,
  // The first column that hasn't been taken from this row.
  column: Size = 0,
  is_in_heap: Bool = false,
  // That column's coefficient, while the row is in the heap.
  column_coefficient: u64 = 0,
}

// The columns are passed to each call, because a division adds to them as it goes.
pub type Products<fixed> {
  layout: Layout,
  prime: Modulus,
  rows: List<Row>,
  row_keys: List<u64>,
  heap: KeyHeap<fixed>,
}

// The rows are `factor`'s terms from `first` on. The layout has to be wide enough for every cell.
pub fn Products.new(factor: Terms, first: Size, layout: Layout, prime: Modulus) -> Products<fixed> {
  words = layout.words
  rows =
    List.filled_by(factor.size - first, row => Row { coefficient: factor.coefficient(first + row) })
  var row_keys = List.filled(rows.size * words, u64(0))
  for row in 0..rows.size {
    layout.repack(
      factor.layout,
      factor.key(first + row),
      edit row_keys[row * words..(row + 1) * words],
    )
  }

  Products { layout, prime, heap: KeyHeap<fixed>.new(rows.size, words), rows, row_keys }
}

// Call this at the start, and whenever a column has been added.
pub inline fn Products.notice_columns(edit self, columns: Terms) {
  if not @rows.is_empty() { @offer(0, columns) }
}

pub inline fn Products.words(self) -> Size { @heap.words() }

pub inline fn Products.is_empty(self) -> Bool { @heap.is_empty() }

pub inline fn Products.next_key(self) -> [u64] { @heap.top_key() }

// Takes every cell that has this key, and returns the sum of their coefficients. No cell that's
// left may have a larger key.
pub inline fn Products.take_all(edit self, key: [u64], columns: Terms) -> u64 {
  var sum: i128 = 0
  while not @heap.is_empty() and @heap.top_key() == key {
    var row = @heap.pop()
    while row != no_row {
      next = @heap.next_in_chain(row)
      edit state = @rows[row]
      sum = modular.add_product(sum, state.coefficient, state.column_coefficient, @prime)
      state.column += 1
      state.is_in_heap = false

      @offer(row, columns)
      if row + 1 < @rows.size { @offer(row + 1, columns) }
      row = next
    }
  }

  modular.reduce(sum, @prime)
}

// Puts a row's next cell in the heap, if the cell above that has been taken.
inline fn Products.offer(edit self, row: Int, columns: Terms) {
  columns_ready = if row == 0 { columns.size } else { @rows[row - 1].column }
  edit state = @rows[row]
  if state.is_in_heap or state.column >= columns_ready { return }

  words = @heap.words()
  edit key = @heap.key(row)
  if fixed == 1 or columns.layout.words == words {
    term = columns.term(state.column, words)
    for at in 0..words { key[at] = term[at] }
    state.column_coefficient = term[words]
  } else {
    // Widening each key as it's read saves making a wider copy of the whole factor.
    @layout.repack(columns.layout, columns.key(state.column), edit key)
    state.column_coefficient = columns.coefficient(state.column)
  }

  for at in 0..words {
    key[at] = @layout.format.product(key[at], @row_keys[row * words + at])
  }

  state.is_in_heap = true
  @heap.push(row)
}
