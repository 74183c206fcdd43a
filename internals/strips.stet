// Cuts a polynomial into strips, which each cover 2^bits positions of a ruler.
//
// A strip is like a block, but it can end anywhere, so its table is small whatever the degrees are.
// A term's position is its strip's number followed by its slot. The products of two strips have the
// sum of their numbers, and slots that reach into the strip above.

import ./layout { Shift }
import ./modular { Modulus }
import ./page { is_narrow }
import ./ruler { Gauge, Ruler }
import ./sums { Block, Sums }
import ./terms { Terms }

// Each core has a table that's two strips wide.
pub const most_bits = 13

// Strips aren't made wider once they have this many terms on average.
const ample_terms = 128

// Only the edges are kept, and a strip's slots are worked out each time that it's loaded.
pub type Strips {
  pub readonly terms: read Terms,
  gauge: Gauge,
  // This is added to each position.
  offset: Int,
  pub readonly bits: Shift,
  pub readonly numbers: List<u64>,
  // Each strip runs from its start to the next one's.
  pub readonly starts: List<Size>,
}

// Returns none if there would be more than `most` strips.
pub fn Strips.of(terms: Terms, ruler: Ruler, bits: Shift, most: Int, offset: Int = 0) -> Strips? {
  from terms

  gauge = ruler.gauge(terms.layout)
  var numbers = List<u64>(), starts = List<Size>()
  for placed in terms.placed_pages() {
    for at, key in placed.page.keys.chunks(terms.layout.words) {
      number = u64(gauge.position(key) + offset) >> bits
      if numbers.last() == number { continue }
      if numbers.size >= most { return none }
      numbers.push(number)
      starts.push(placed.start + at)
    }
  }

  starts.push(terms.size)
  Strips { terms, gauge, offset, bits, numbers, starts }
}

// Returns the narrowest strips that have ample terms, or else the widest if there are at most
// `most`.
pub fn Strips.narrowest(terms: Terms, ruler: Ruler, fewest_bits: Shift, most: Int) -> Strips? {
  from terms

  for bits in fewest_bits..most_bits {
    if Strips.of(terms, ruler, bits, terms.size / ample_terms) is some(strips) { return strips }
  }

  Strips.of(terms, ruler, most_bits, most)
}

pub inline fn Strips.count(self) -> Size { @numbers.size }

pub fn Strips.load(self, at: Int, edit strip: Strip) {
  words = @terms.layout.words
  origin = (Int(@numbers[at]) << @bits) - @offset
  strip.clear()
  @terms.each_page(@starts[at], @starts[at + 1], (page, from, to) => {
    for term in from..to {
      strip.push(@gauge.position(page.keys.chunk(term, words)) - origin, page.coefficient(term))
    }
  })
}

// The terms of one strip, from the highest slot down.
pub type Strip { prime: Modulus, slots: List<u32>, narrow: List<u16>, wide: List<u64> }

pub fn Strip.new(prime: Modulus) -> Strip { Strip { prime, slots: [], narrow: [], wide: [] } }

pub inline fn Strip.size(self) -> Size { @slots.size }

pub inline fn Strip.block(self) -> Block { Block { slots: @slots, narrow: @narrow, wide: @wide } }

pub inline fn Strip.clear(edit self) {
  @slots.clear()
  @narrow.clear()
  @wide.clear()
}

// Adds a term at the end, unless its coefficient is zero.
pub inline fn Strip.push(edit self, slot: Int, coefficient: u64) {
  if coefficient == 0 { return }

  @slots.push(u32(slot))
  if is_narrow(@prime) { @narrow.push(u16(coefficient)) } else { @wide.push(coefficient) }
}

// Adds each term to the sum that's `rise` slots above its own, and leaves the strip empty.
pub fn Strip.move_into(edit self, edit sums: Sums, rise: Int) {
  if @slots.is_empty() { return }

  sums.add_product(Block { slots: [u32(rise)], narrow: [1], wide: [1] }, @block())
  @clear()
}

// Two strips that are waiting to be multiplied, and the number that their products have.
pub data Cell { number: Int, row: Size, column: Size }

pub fn is_higher(a: Cell, b: Cell) -> Bool { a.number > b.number }
