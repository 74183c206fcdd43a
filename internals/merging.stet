// Takes a grid's cells through a heap, from the largest key down.
//
// The heap has each row's next cell, as one Int: a rank, then the column, and then the row. A rank
// is a key with its unused bits squeezed out, and as many of its fields as there's room for. Ranks
// add as keys do, so one subtraction moves any node on to the next column.

import ./grid { Grid, Span, cell_count }
import ./key_heap { Tournament, VectorHeap, index_bits, node_bits }
import ./layout { Field, Shift }

pub type Merger {
  rows: Size,
  // Each row's part of a node, and then each column's.
  parts: List<Int>,
  // How far a node falls as it leaves each column.
  steps: List<Int>,
  row_bits: Shift,
  // Two nodes have the same rank if their xor is below this.
  rank_unit: u64,
  // Whether cells with the same rank have the same key.
  pub readonly is_exact: Bool,
} where row_bits <= node_bits and 1 <= rank_unit <= 1 << node_bits

// `ends` lists the columns at which rows stop.
pub simd fn Merger.new<fixed>(grid: Grid, ends: [Size]) -> Merger {
  words = grid.layout.words_as<fixed>()
  (rows, columns) = (grid.rows.size / words, grid.columns.size / words)
  row_bits = index_bits(rows)
  cell_bits = row_bits + index_bits(columns)

  var parts = List.filled(rows + columns, 0)
  is_exact = rank<fixed>(grid, node_bits - cell_bits, edit parts[..rows], edit parts[rows..])
  for row, edit part in parts[..rows] { part = (part << cell_bits) | row }
  for column, edit part in parts[rows..] { part = (part << cell_bits) | (column << row_bits) }

  var steps = List.filled(columns, 0)
  for column in 0..columns - 1 {
    steps[column] = parts[rows + column] - parts[rows + column + 1]
  }

  for end in ends { steps[end - 1] = Int.max_value() }
  Merger { rows, parts, steps, row_bits, rank_unit: u64(1) << cell_bits, is_exact }
}

// Ranks the rows and columns so that any cell's rank fits in `bits`, and returns whether those
// ranks are exact. The last exponent is never needed, since it follows from the degree and the
// rest.
inline fn rank<fixed>(grid: Grid, bits: Int, edit rows: [Int], edit columns: [Int]) -> Bool {
  layout = grid.layout
  if fixed == 1 and layout.variables > 0 {
    unneeded: Shift = (layout.format.count - layout.variables) * layout.format.width
    if ((union_of<1>(grid.rows, 1, 0) + union_of<1>(grid.columns, 1, 0)) >> unneeded).bit_width()
        <= bits {
      for at, edit rank in rows { rank = Int(grid.rows[at] >> unneeded) }
      for at, edit rank in columns { rank = Int(grid.columns[at] >> unneeded) }
      return true
    }
  }

  words = layout.words_as<fixed>()
  var field = layout.degree_field(), room = bits, in_rows: u64 = 0, in_columns: u64 = 0
  for _ in 0..layout.variables {
    if field.shift == layout.degree_field().shift {
      in_rows = union_of<fixed>(grid.rows, words, field.word)
      in_columns = union_of<fixed>(grid.columns, words, field.word)
    }

    width = (field.of(in_rows) + field.of(in_columns)).bit_width()
    if width > room { return false }
    if width > 0 {
      append_field(grid.rows, words, field, width, edit rows)
      append_field(grid.columns, words, field, width, edit columns)
    }

    room -= width
    field = layout.field_after(field)
  }

  true
}

// Returns the bits that any key has in one of its words.
inline fn union_of<fixed>(keys: [u64], words: Size, word: Size) -> u64 {
  var bits: u64 = 0
  for at in 0..keys.size / words {
    bits |= keys[if fixed == 1 { at } else { at * words + word }]
  }

  bits
}

inline fn append_field(keys: [u64], words: Size, field: Field, width: Shift, edit ranks: [Int]) {
  for at, edit rank in ranks {
    rank = (rank << width) | Int(field.of(keys[at * words + field.word]))
  }
}

// Passes `visit` the row and the column of each cell of one band's spans, and whether it's the last
// cell that has its key. If the ranks are exact, `vectors` may give the size of a VectorHeap, and
// otherwise it has to be 0.
//
// A row stays in the heap after its span ends, but its cells are then below all of the band's.
pub inline fn Merger.merge<fixed, vectors>(
  self,
  grid: Grid,
  spans: [Span],
  visit: fn(Int, Int, Bool),
) {
  require vectors == 0 or @is_exact

  if vectors > 0 {
    var heap = VectorHeap<vectors>.new(spans.size)
    for span in spans { heap.replace_top(@first_node(span)) }
    for _ in 0..cell_count(spans) {
      node = heap.top
      (row, column) = @cell(node)
      heap.replace_top(node - @steps[column])
      visit(row, column, not @have_same_rank(node, heap.top))
    }
  } else {
    var heap = Tournament.new(@rows)
    for span in spans {
      heap.put(span.row, @first_node(span), (a, b) => @larger<fixed>(grid, a, b))
    }

    for _ in 0..cell_count(spans) {
      node = heap.top
      (row, column) = @cell(node)
      if @is_exact {
        heap.put(row, node - @steps[column], (a, b) => max(a, b))
      } else {
        heap.put(row, node - @steps[column], (a, b) => @larger<fixed>(grid, a, b))
      }

      var is_last = not @have_same_rank(node, heap.top)
      if not (@is_exact or is_last) {
        is_last = grid.is_above<fixed>((row, column), @cell(heap.top))
      }

      visit(row, column, is_last)
    }
  }
}

inline fn Merger.first_node(self, span: Span) -> Int {
  @parts[span.row] + @parts[@rows + span.column]
}

inline fn Merger.cell(self, node: Int) -> (Int, Int) {
  index = node & Int(@rank_unit - 1)
  (index & ((1 << @row_bits) - 1), index >> @row_bits)
}

inline fn Merger.have_same_rank(self, a: Int, b: Int) -> Bool { u64.wrap(a ^ b) < @rank_unit }

inline fn Merger.larger<fixed>(self, grid: Grid, a: Int, b: Int) -> Int {
  if not @have_same_rank(a, b) or a < 0 { return max(a, b) }
  if grid.is_above<fixed>(@cell(a), @cell(b)) { a } else { b }
}
