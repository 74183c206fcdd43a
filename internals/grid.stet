// A product as a grid, with a row for each key of one factor and a column for each key of the
// other.
//
// A cell's key is the sum of those two, so keys fall along every row and down every column. The
// cells between two keys form a band, which can be added up without looking at any other.

import ./layout { Layout }
import ./page { is_greater }
import ./sampling { scattered }

// Both lists of keys are in this layout, which has to be wide enough for every cell.
pub data Grid { layout: Layout, rows: [u64], columns: [u64] }

// The cells of one row, from `column` up to `end`.
pub data Span { row: Size, column: Size, end: Size }

// The keys that are below `high`, and not below `low`.
pub data Band { high: List<u64>, low: List<u64> }

pub inline fn Grid.every_cell(self) -> List<Span> {
  end = @columns.size / @layout.words
  List.filled_by(@rows.size / @layout.words, row => Span { row, column: 0, end })
}

pub fn cell_count(spans: [Span]) -> Int { spans.sum(span => span.end - span.column) }

// Returns how many parts the cores may make a product in. Each ends with a page that isn't full,
// and only a larger result can afford what many of those waste.
pub fn most_parts(cells: Int, layout: Layout) -> Int {
  min(max(12, cells >> 18) * layout.words, 64)
}

// Cuts all keys into bands, at some keys that are in falling order.
pub fn bands_between(take cuts: List<List<u64>>, words: Size) -> List<Band> {
  cuts.insert(0, List.filled(words, u64.max_value()))
  cuts.push(List.filled(words, u64(0)))
  List.filled_by(cuts.size - 1, at => Band { high: cuts[at], low: cuts[at + 1] })
}

// Returns `count` bands, from the highest down, that each have about as many of the spans' cells.
pub fn Grid.bands(self, spans: [Span], count: Size) -> List<Band> {
  if count <= 1 { return bands_between([], @layout.words) }

  // Fewer bands have to be more even, to keep all the cores busy.
  samples_per_band = (512 / count).clamp(4, 16)
  stride = max(1, cell_count(spans) / (count * samples_per_band))
  var samples = List<List<u64>>(), passed = 0
  for span in spans {
    loop {
      decreases span.end - span.column + passed - samples.size

      column = span.column + samples.size * stride + scattered(samples.size, stride) - passed
      if column >= span.end { break }
      samples.push(List.filled_by(@layout.words, word => @word<0>(span.row, column, word)))
    }

    passed += span.end - span.column
  }

  samples.sort_with((a, b) => is_greater(a, b))
  bands_between(
    List.filled_by(count - 1, at => samples[(at + 1) * samples.size / count]),
    @layout.words,
  )
}

// Returns the parts of some spans that are in a band.
pub fn Grid.within(self, spans: [Span], band: Band) -> List<Span> {
  var inside = List<Span>(), column: Size = 0, end: Size = 0
  inside.reserve_exact(spans.size)
  for at, span in spans {
    // Keys fall down a column too, so a lower row crosses the band no further to the right.
    if at == 0 or spans[at - 1].end != span.end { (column, end) = (span.end, span.end) }
    column = @first_below(Span { ..span, end: column }, band.high)
    end = @first_below(Span { ..span, end }, band.low)
    if column < end { inside.push(Span { row: span.row, column, end }) }
  }

  inside
}

// Returns a span's first column whose cell is below a key. It's quickest if that's near the end.
pub fn Grid.first_below(self, span: Span, key: [u64]) -> Size {
  var low = span.column, high = span.end, leap = 1
  while low < high {
    middle = max(high - leap, (low + high) / 2)
    if @is_below(span.row, middle, key) {
      high = middle
      leap *= 2
    } else {
      low = middle + 1
    }
  }

  low
}

inline fn Grid.is_below(self, row: Int, column: Int, key: [u64]) -> Bool {
  for at, limit in key {
    word = @word<0>(row, column, at)
    if word != limit { return word < limit }
  }

  false
}

// Returns one word of a cell's key.
pub inline fn Grid.word<fixed>(self, row: Int, column: Int, at: Int) -> u64 {
  words = @layout.words_as<fixed>()
  @layout.format.product(@rows[row * words + at], @columns[column * words + at])
}

// Compares the keys of two cells, each given by its row and its column.
pub inline fn Grid.is_above<fixed>(self, a: (Int, Int), b: (Int, Int)) -> Bool {
  words = @layout.words_as<fixed>()
  (row_a, column_a) = (@rows.chunk(a.0, words), @columns.chunk(a.1, words))
  (row_b, column_b) = (@rows.chunk(b.0, words), @columns.chunk(b.1, words))
  for at in 0..words {
    (left, right) = (row_a[at] + column_a[at], row_b[at] + column_b[at])
    if left != right { return left > right }
  }

  false
}
