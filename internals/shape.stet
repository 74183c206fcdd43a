// Splits a key into the key of a block, and a slot in that block.
//
// A block is a run of terms that agree on their degree and their first few exponents. Each other
// exponent is an axis, and a slot is a number with one digit for each axis. The last exponent needs
// none, since it follows from the rest. An axis has room for the sum of two terms' digits, so the
// product of two terms has the sum of their blocks' keys and the sum of their slots.

import ./layout { Field, Layout, Shift }

// A table of this many sums still fits in a core's second cache.
pub const most_slots = 1 << 17

pub type Stride = u32 where it <= most_slots

// A field whose values are `0..size` times 2^twos.
pub data Axis { field: Field, twos: Shift, size: Size } where 1 <= size <= most_slots + 1

// `bits` has every bit that any value has. An axis that's too long for any table is only said to be
// just too long.
pub fn Axis.new(field: Field, highest: u64, bits: u64) -> Axis {
  require bits != 0

  // Two values' digits add up to their sum's digit, with no carry into the next axis.
  claim if result.size <= most_slots {
    every a: u64 {
      every b: u64 {
        if a + b <= highest and (a | b | bits) == bits {
          digit = (a >> result.twos) + (b >> result.twos)
          digit < result.size and digit << result.twos == a + b
        }
      }
    }
  }

  twos = bits.trailing_zeros()
  Axis { field, twos, size: Int(min(highest >> twos, most_slots)) + 1 }
}

// Reads an axis from its word of a key.
pub data Digit { shift: Shift = 0, mask: Stride = 0, stride: Stride = 0 }

pub fn Axis.digit(self, stride: Int) -> Digit {
  mask = (1 << u64(@size - 1).bit_width()) - 1
  Digit { shift: @field.shift + @twos, mask: u32(mask), stride: u32(stride) }
}

// Returns what this digit adds to a key's slot.
pub inline fn Digit.share_of(self, word: u64) -> Int { Int((word >> @shift) & @mask) * @stride }

pub type Shape {
  pub readonly layout: Layout,
  pub readonly slots: Size,
  // The least significant comes first.
  axes: List<Axis>,
  // The bits of a key that its whole block has in common.
  shared_bits: List<u64>,
  offsets: Offsets,
}

// What each slot adds to each word of its block's key, if a term can be in that slot. A slot has a
// row of `width` values, and `columns` says which is each word's.
type Offsets { values: List<Int>, width: Size, columns: List<Int> }

// `last` is the field of the last variable that any term has.
pub fn Shape.new(layout: Layout, take axes: List<Axis>, last: Field) -> Shape {
  var shared_bits = List.filled(layout.words, u64.max_value())
  for field in axes.map(axis => axis.field) + [last] {
    shared_bits[field.word] &= ~(field.mask << field.shift)
  }

  var slots = 1
  for axis in axes { slots *= axis.size }

  Shape { layout, slots, shared_bits, offsets: Offsets.new(slots, axes, layout, last), axes }
}

// Each axis has room for its own highest exponent, but no term need have all those at once. So a
// far slot's exponents can add up to more than any degree, and then it has no key to work out.
fn Offsets.new(slots: Size, axes: [Axis], layout: Layout, last: Field) -> Offsets {
  // However many words no slot changes, they share one column of zeros.
  var changed: List<Int> = [last.word]
  for axis in axes { changed.push_unique(axis.field.word) }
  columns: List<Int> = List.filled_by(layout.words, word => changed.find(word) else changed.size)
  width = min(layout.words, changed.size + 1)
  var values = List.filled(slots * width, 0), stride = 1

  // This is how much higher each slot's exponents could be, in all.
  var room = List.filled(slots, u64(0))
  room[0] = layout.format.capacity()
  for axis in axes {
    (step, rise) = (axis.step(layout, last), u64(1) << axis.twos)
    end = stride * (axis.size - 1)
    for column, word in changed {
      change = step[word]
      for from in 0..end {
        if room[from] < rise { continue }
        to = from + stride
        room[to] = room[from] - rise
        values[to * width + column] = values[from * width + column] + change
      }
    }

    stride *= axis.size
  }

  Offsets { values, width, columns }
}

// Returns what one step along an axis adds to each word of a key. The last exponent rises with the
// degree, and falls as any other exponent rises.
fn Axis.step(self, layout: Layout, last: Field) -> List<Int> {
  var step = List.filled(layout.words, 0)
  step[@field.word] = Int(@field.unit() << @twos)
  step[last.word] += Int(last.unit() << @twos)
    * (if @field == layout.degree_field() { 1 } else { -1 })
  step
}

pub inline fn Shape.slots_of<fixed>(self, keys: [u64]) -> List<u32> {
  words = @layout.words_as<fixed>()
  var slots = List.filled(keys.size / words, u32(0)), stride = 1
  for axis in @axes {
    word = if fixed == 1 { 0 } else { axis.field.word }
    digit = axis.digit(stride)
    for at, edit slot in slots { slot = u32(slot + digit.share_of(keys[at * words + word])) }
    stride *= axis.size
  }

  slots
}

pub inline fn Shape.share_a_block(self, a: [u64], b: [u64]) -> Bool {
  var difference: u64 = 0
  for at, word in a { difference |= (word ^ b[at]) & @shared_bits[at] }
  difference == 0
}

// Returns what a slot adds to one word of its block's key.
pub inline fn Shape.offset<fixed>(self, slot: Int, word: Int) -> Int {
  @offsets.values[if fixed == 1 { slot } else { slot * @offsets.width + @offsets.columns[word] }]
}
