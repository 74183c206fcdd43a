// Cuts a polynomial into strips, which each cover 2^bits positions of a ruler.
//
// A strip is like a block, but it can end anywhere, so its table is small whatever the degrees are.
// A term's position is its strip's number followed by its slot. The products of two strips have the
// sum of their numbers, and slots that reach into the strip above.

import ./clusters { Cluster }
import ./layout { Shift }
import ./modular { Modulus }
import ./page { is_narrow }
import ./ruler { Bounds, Gauge, Ruler }
import ./sums { Block, Sums }
import ./terms { Terms }

// Each core has a table that's two strips wide.
pub const most_bits = 13

// Strips aren't made wider once they have this many terms on average.
const ample_terms = 128

// The terms that are cut: all of a polynomial's, or those of one cluster, less its corner.
pub data Source { terms: read Terms, cluster: read Cluster? = none }

pub fn Source.size(self) -> Size { @cluster?.size else @terms.size }

pub fn Source.bounds(self) -> Bounds { @cluster?.bounds(@terms) else Bounds.of(@terms) }

inline fn Source.has(self, key: [u64]) -> Bool { @cluster?.has(key) else true }

// Usually only the edges are kept, and a strip's slots are worked out each time that it's loaded.
pub type Strips {
  pub readonly source: Source,
  gauge: Gauge,
  // This is added to each position.
  offset: Int,
  pub readonly bits: Shift,
  pub readonly numbers: List<u64>,
  // Each strip runs from its start to the next one's, and other clusters' terms may be in between.
  pub readonly starts: List<Size>,
  kept: LoadedStrips? = none,
}

// All the strips, one after another. Each runs from its start to the next one's.
type LoadedStrips { terms: Strip, starts: List<Size> }

// Returns none if there would be more than `most` strips.
pub fn Strips.of(source: Source, ruler: Ruler, bits: Shift, most: Int, offset: Int = 0) -> Strips? {
  from source

  terms = source.terms
  gauge = ruler.gauge(terms.layout, source.cluster?.corner())
  var numbers = List<u64>(), starts = List<Size>()
  for placed in terms.placed_pages() {
    for at, key in placed.page.keys.chunks(terms.layout.words) {
      if not source.has(key) { continue }
      number = u64(gauge.position(key) + offset) >> bits
      if numbers.last() == number { continue }
      if numbers.size >= most { return none }
      numbers.push(number)
      starts.push(placed.start + at)
    }
  }

  starts.push(source.cluster?.end else terms.size)
  Strips { source, gauge, offset, bits, numbers, starts }
}

// Returns the narrowest strips that have ample terms, or else the widest if there are at most
// `most`.
pub fn Strips.narrowest(
  source: Source,
  ruler: Ruler,
  fewest_bits: Shift,
  most: Int,
  widest: Shift = most_bits,
) -> Strips? {
  from source

  for bits in fewest_bits..widest {
    if Strips.of(source, ruler, bits, source.size() / ample_terms) is some(strips) { return strips }
  }

  Strips.of(source, ruler, widest, most)
}

pub inline fn Strips.count(self) -> Size { @numbers.size }

pub fn Strips.load(self, at: Int, edit strip: Strip) {
  match @source.cluster {
    some(cluster) => @load_where(at, edit strip, key => cluster.has(key))
    none => @load_where(at, edit strip, _ => true)
  }
}

inline fn Strips.load_where(self, at: Int, edit strip: Strip, is_own: fn([u64]) -> Bool) {
  words = @source.terms.layout.words
  origin = (Int(@numbers[at]) << @bits) - @offset
  strip.clear()
  @source.terms.each_page(@starts[at], @starts[at + 1], (page, from, to) => {
    for term in from..to {
      key = page.keys.chunk(term, words)
      if is_own(key) {
        strip.push(@gauge.position(key) - origin, page.coefficient(term))
      }
    }
  })
}

// Loads every strip once and for all, if they take at most this many bytes.
pub fn Strips.keep(edit self, most_bytes: Int, prime: Modulus) {
  if @source.size() * (if is_narrow(prime) { 6 } else { 12 }) > most_bytes { return }

  var all = Strip.new(prime), starts: List<Size> = [0], strip = Strip.new(prime)
  all.reserve(@source.size())
  for at in 0..@count() {
    @load(at, edit strip)
    all.slots.extend(strip.slots)
    all.narrow.extend(strip.narrow)
    all.wide.extend(strip.wide)
    starts.push(all.size())
  }

  @kept = LoadedStrips { terms: all, starts }
}

// Returns how many terms have to be loaded to go over the strips once.
pub fn Strips.terms_to_load(self) -> Size {
  if @kept is none { @source.size() } else { 0 }
}

pub inline fn Strips.load_unless_kept(self, at: Int, edit strip: Strip) {
  if @kept is none { @load(at, edit strip) }
}

// Returns a strip's terms, after `load_unless_kept`.
pub inline fn Strips.block(self, at: Int, loaded: Strip) -> Block {
  kept = @kept else return loaded.block()
  (all, start, end) = (kept.terms.block(), kept.starts[at], kept.starts[at + 1])
  if all.wide.is_empty() {
    Block { ..all, slots: all.slots[start..end], narrow: all.narrow[start..end] }
  } else {
    Block { ..all, slots: all.slots[start..end], wide: all.wide[start..end] }
  }
}

// The terms of one strip, from the highest slot down.
pub type Strip { prime: Modulus, slots: List<u32>, narrow: List<u16>, wide: List<u64> }

pub fn Strip.new(prime: Modulus) -> Strip { Strip { prime, slots: [], narrow: [], wide: [] } }

fn Strip.reserve(edit self, terms: Size) {
  @slots.reserve_exact(terms)
  if is_narrow(@prime) { @narrow.reserve_exact(terms) } else { @wide.reserve_exact(terms) }
}

pub inline fn Strip.size(self) -> Size { @slots.size }

pub inline fn Strip.block(self) -> Block { Block { slots: @slots, narrow: @narrow, wide: @wide } }

pub inline fn Strip.clear(edit self) {
  @slots.clear()
  @narrow.clear()
  @wide.clear()
}

// Adds a term at the end, unless its coefficient is zero.
pub inline fn Strip.push(edit self, slot: Int, coefficient: u64) {
  if coefficient == 0 { return }

  @slots.push(u32(slot))
  if is_narrow(@prime) { @narrow.push(u16(coefficient)) } else { @wide.push(coefficient) }
}

// Adds each term to the sum that's `rise` slots above its own, and leaves the strip empty.
pub fn Strip.move_into(edit self, edit sums: Sums, rise: Int) {
  if @slots.is_empty() { return }

  sums.add_product(Block { slots: [u32(rise)], narrow: [1], wide: [1] }, @block())
  @clear()
}

// Two strips that are waiting to be multiplied, and the number that their products have.
pub data Cell { number: Int, row: Size, column: Size }

pub fn is_higher(a: Cell, b: Cell) -> Bool { a.number > b.number }
