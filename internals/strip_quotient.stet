// Finds a dense divisor's quotient a strip at a time.
//
// A strip's table gets the dividend's terms, less the products of the quotient's earlier strips,
// which are shared among the cores. Long division then goes down the table, and only has to
// multiply by the divisor's terms that are within a strip of its leading term.

import ./layout { Field, Layout, Shift }
import ./modular { Factor, Modulus }
import ./ruler { Bounds, Gauge, Ruler }
import ./strips { Cell, Source, Strip, Strips, is_higher, most_bits }
import ./sums { Sums }
import ./terms { Terms, Writer, buffer_terms }

// A shorter divisor isn't worth cutting into strips.
pub const shortest_divisor = 32

// One core works within a strip, so these are narrower than a product's.
const fewest_bits = 8

// On average a pair of strips has at least this many pairs of terms.
const cells_per_strip_pair = 16

// A dividend's strips are judged by this many terms.
const middle_terms = 256

// A table's products are shared among up to this many helpers, who each get this many pairs of
// terms.
const most_helpers = 8
const helper_cells = 1 << 15

// Whether a divisor's strips are likely to be long enough, however sparse the dividend is.
pub fn suits_divisor(divisor: Terms) -> Bool { has_strips_of(2 * cells_per_strip_pair, divisor) }

// Whether a dividend's strips may be long enough, to judge by a few terms from its middle.
pub fn suits_dividend(dividend: Terms, prime: Modulus) -> Bool {
  var out = Writer.new(dividend.layout, prime, middle_terms)
  for at in dividend.size / 2..min(dividend.size / 2 + middle_terms, dividend.size) {
    out.push(dividend.key(at), 1)
  }

  has_strips_of(cells_per_strip_pair.isqrt(), out.finish())
}

fn has_strips_of(mean_terms: Int, terms: Terms) -> Bool {
  ruler = Ruler.new(Bounds.of(terms)) else return false
  Strips.of(Source { terms }, ruler, most_bits, terms.size / mean_terms) is not none
}

// `multiples` has the dividend's terms that the leading term divides, and the result is in its
// layout. That's none if the terms are too far apart. It may stop early once it has more than
// `most_terms`.
pub fn find(
  multiples: Terms,
  divisor: Terms,
  prime: Modulus,
  most_terms: Int = Int.max_value(),
) -> Terms? {
  find_with(multiples, divisor, prime, most_terms, ruler => {
    columns = try Strips.narrowest(Source { terms: divisor }, ruler, fewest_bits, divisor.size)
    most_rows = multiples.size * divisor.size / (cells_per_strip_pair * columns.count())
    Strips.of(Source { terms: multiples }, ruler, columns.bits, most_rows)?.bits
  })
}

// This is `find` for a quotient that's known to be far longer than its multiples. Those say nothing
// about its strips, which are taken to be as long as the divisor's.
pub fn find_long(multiples: Terms, divisor: Terms, prime: Modulus) -> Terms? {
  find_with(multiples, divisor, prime, Int.max_value(), ruler => {
    most = divisor.size / cells_per_strip_pair.isqrt()
    Strips.narrowest(Source { terms: divisor }, ruler, fewest_bits, most)?.bits
  })
}

// `bits_for` chooses the width of the strips, or gives up.
pub fn find_with(
  multiples: Terms,
  divisor: Terms,
  prime: Modulus,
  most_terms: Int,
  bits_for: fn(Ruler) -> Shift?,
) -> Terms? {
  if multiples.is_empty() { return multiples }

  // The quotient's bounds are a guess. An exponent can outgrow it if some term of the divisor has
  // more of that variable than the leading term does.
  (of_divisor, leading) = (Bounds.of(divisor), divisor.layout.exponents(divisor.key(0)))
  var guess = Bounds.of(multiples)
  guess.degree -= divisor.degree()
  for variable, exponent in leading { guess.highest[variable] -= exponent }

  loop {
    ruler = try Ruler.new(guess.times(of_divisor))
    bits = try bits_for(ruler)
    given = try Strips.of(Source { terms: multiples }, ruler, bits, multiples.size)
    tail =
      try divisor.with_layout(multiples.layout, wide => Tail.of(wide, ruler, bits, guess, prime))
    if tail.quotient_of(given, most_terms) is some(found) { return found }

    for variable, edit highest in guess.highest {
      gain = of_divisor.highest[variable] - leading[variable]
      if gain > 0 { highest += min(max(highest, gain), guess.degree - highest) }
    }
  }
}

// A strip of the divisor or the quotient. Its ceiling is a key that each of its own divides.
type NumberedStrip { number: Int, terms: Strip, ceiling: List<u64> }

fn NumberedStrip.raise_ceiling(edit self, key: [u64], layout: Layout) {
  for at, edit word in @ceiling { word = layout.format.common_multiple(word, key[at]) }
}

// The divisor's other terms, in strips that are counted down from its leading term. The strip
// that's just below that has the number 0.
//
// A term of the quotient has the position of its product with the leading term. So the products of
// two strips land in the strip that has the sum of their numbers, and in the one below it.
type Tail {
  layout: Layout,
  prime: Modulus,
  ruler: Ruler,
  gauge: Gauge,
  width: Size,
  leading: List<u64>,
  inverse: Factor,
  strips: List<NumberedStrip>,
  // The ruler has room for a term of the quotient that has at most this much in each field.
  limits: List<(Field, Int)>,
}

fn Tail.of(divisor: Terms, ruler: Ruler, bits: Shift, guess: Bounds, prime: Modulus) -> Tail? {
  (layout, gauge) = (divisor.layout, ruler.gauge(divisor.layout))
  offset = (-gauge.position(divisor.key(0))).floor_mod(1 << bits)
  cut = try Strips.of(Source { terms: divisor }, ruler, bits, divisor.size, offset)
  var numbered = List<NumberedStrip>()
  for at in 1..cut.count() {
    number = Int(cut.numbers[at]) + 1 - Int(cut.numbers[0])
    var strip = NumberedStrip { number, terms: Strip.new(prime), ceiling: layout.constant_key() }
    cut.load(at, edit strip.terms)
    for term in cut.starts[at]..cut.starts[at + 1] {
      strip.raise_ceiling(divisor.key(term), layout)
    }

    numbered.push(strip)
  }

  Tail {
    layout,
    prime,
    ruler,
    gauge,
    width: 1 << bits,
    leading: divisor.key(0),
    inverse: Factor.new(modular.inverse(divisor.coefficient(0), prime), prime),
    strips: numbered,
    limits: ruler.variables().map(variable => (layout.field(variable), guess.highest[variable])),
  }
}

fn Tail.new_table(self) -> Sums { Sums.new(2 * @width, @prime, List<Factor>()) }

// Returns none if the quotient outgrows the ruler.
fn Tail.quotient_of(self, given: Strips, most_terms: Int) -> Terms? {
  var out = Writer.guessing(@layout, @prime, buffer_terms), sums = @new_table()
  var helpers = List.filled(most_helpers, Helper { sums: @new_table(), total: Strip.new(@prime) })
  var rows = List<NumberedStrip>()
  var heap = Heap<Cell>()
  var cells = List<Cell>()
  var carried = Strip.new(@prime)
  var number = 0, next = 0, count = 0
  lowest = @gauge.position(@leading) / @width
  loop {
    next_given = given.numbers.get(next).map(n => Int(n)) else -1
    number = if carried.size() > 0 {
      number - 1
    } else {
      max(next_given, heap.peek()?.number else -1)
    }

    if number < lowest or count > most_terms { return out.finish() }

    carried.move_into(edit sums, @width)
    if next_given == number {
      given.load(next, edit carried)
      carried.move_into(edit sums, @width)
      next += 1
    }

    cells.clear()
    while heap.peek()?.number == number and heap.pop(is_higher) is some(cell) {
      cells.push(cell)
      @offer(rows, cell.row, cell.column + 1, edit heap)
    }

    @add_cells(cells, rows, edit helpers, edit sums)
    found = try @divide_table(number, edit sums, edit out)
    sums.drain((slot, coefficient) => carried.push(slot, coefficient))
    count += found.terms.size()
    if found.terms.size() > 0 {
      rows.push(found)
      @offer(rows, rows.size - 1, 0, edit heap)
    }
  }
}

// Puts a row's next cell in the heap. It skips those that have no multiple of the leading term.
fn Tail.offer(self, rows: [NumberedStrip], row: Size, from: Size, edit heap: Heap<Cell>) {
  for column in from..@strips.size {
    if @strips[column].number < 0 and @may_divide(rows[row].ceiling, @strips[column]) {
      return heap.push(
        Cell { number: rows[row].number + @strips[column].number, row, column },
        is_higher,
      )
    }
  }
}

// Whether the leading term may divide a product of a key and one of a strip's terms.
inline fn Tail.may_divide(self, key: [u64], strip: NumberedStrip) -> Bool {
  every at, word in @leading { @layout.format.divides(word, key[at] + strip.ceiling[at]) }
}

type Helper { sums: Sums, total: Strip }

fn Tail.add_cells(
  self,
  cells: [Cell],
  rows: [NumberedStrip],
  edit helpers: [Helper],
  edit sums: Sums,
) {
  pairs = cells.sum(cell => rows[cell.row].terms.size() * @strips[cell.column].terms.size())
  count = min(min(pairs / helper_cells, cells.size), helpers.size)
  if count <= 1 { return @add_every(1, cells, rows, edit sums) }

  helpers[..count].parallel_each((at, edit helper) => {
    @add_every(count, cells[at..], rows, edit helper.sums)
    helper.sums.drain((slot, coefficient) => helper.total.push(slot, coefficient))
  })

  for edit helper in helpers[..count] { helper.total.move_into(edit sums, 0) }
}

simd fn Tail.add_every(self, step: Size, cells: [Cell], rows: [NumberedStrip], edit sums: Sums) {
  for at in 0..cells.size by step {
    sums.add_product(rows[cells[at].row].terms.block(), @strips[cells[at].column].terms.block())
  }
}

// Empties the table's upper half, and writes the quotient's terms that come from it. It returns
// those negated, or none if one outgrows the ruler.
simd fn Tail.divide_table(self, number: Int, edit sums: Sums, edit out: Writer) -> NumberedStrip? {
  var found = NumberedStrip { number, terms: Strip.new(@prime), ceiling: @layout.constant_key() }
  var key = @layout.constant_key(), term = Strip.new(@prime)
  while sums.pop(@width) is some((slot, total)) {
    @ruler.write_key((number - 1) * @width + slot, @gauge, @layout, edit key)
    if not @layout.divides(@leading, key) { continue }

    for at, edit word in key { word = @layout.format.quotient(word, @leading[at]) }
    if @limits.any(((field, limit)) => field.of(key[field.word]) > limit) { return none }

    coefficient = @inverse.times(total, @prime)
    out.push(key, coefficient)
    found.terms.push(slot - @width, @prime - coefficient)
    found.raise_ceiling(key, @layout)
    if @strips.first() is some(nearest) and nearest.number == 0 and @may_divide(key, nearest) {
      term.clear()
      term.push(slot - @width, @prime - coefficient)
      sums.add_product(term.block(), nearest.terms.block())
    }
  }

  found
}
