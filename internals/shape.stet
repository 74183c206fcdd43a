// Splits a key into the key of a block, and a slot in that block.
//
// A block is a run of terms that agree on their degree and their first few exponents. Each other
// exponent is an axis, and a slot is a number with one digit for each axis. The last exponent needs
// none, since it follows from the rest. An axis has room for the sum of two terms' digits, so the
// product of two terms has the sum of their blocks' keys and the sum of their slots.

import ./layout { Field, Layout, Shift }

// A table of this many sums still fits in a core's second cache.
pub const most_slots = 1 << 17

pub type Slot = Int where 0 <= it < most_slots
pub type Stride = u32 where it <= most_slots

// A field whose values are `0..size` times 2^twos.
pub data Axis { field: Field, twos: Int, size: Size }

// `bits` has every bit that any value has. An axis that's too long for any table is only said to be
// just too long.
pub fn Axis.new(field: Field, highest: u64, bits: u64) -> Axis {
  require bits != 0

  twos = bits.trailing_zeros()
  Axis { field, twos, size: Int(min(highest >> twos, most_slots)) + 1 }
}

// Reads an axis from its word of a key.
pub data Digit { shift: Shift = 0, mask: Stride = 0, stride: Stride = 0 }

pub fn Axis.digit(self, stride: Int) -> Digit {
  mask = (1 << u64(@size - 1).bit_width()) - 1
  Digit { shift: @field.shift + @twos, mask: u32(mask), stride: u32(stride) }
}

// Returns what this digit adds to a key's slot.
pub inline fn Digit.share_of(self, word: u64) -> Int { Int((word >> @shift) & @mask) * @stride }

pub type Shape {
  pub readonly layout: Layout,
  pub readonly slots: Size,
  // The least significant comes first.
  axes: List<Axis>,
  // The bits of a key that its whole block has in common.
  shared_bits: List<u64>,
  // A line is the slots that differ only on the first axis. These are what each line, and each step
  // along one, adds to each word of a block's key.
  line_offsets: List<Int>,
  step: List<Int>,
  line_size: Stride,
  // 2^40 divided by the size of a line, and rounded up.
  reciprocal: Int,
}

// `last` is the field of the last variable that any term has.
pub fn Shape.new(layout: Layout, take axes: List<Axis>, last: Field) -> Shape {
  var shared_bits = List.filled(layout.words, u64.max_value())
  for field in axes.map(axis => axis.field) + [last] {
    shared_bits[field.word] &= ~(field.mask << field.shift)
  }

  var line_offsets = List.filled(layout.words, 0)
  for axis in axes[1..] {
    (step, size) = (axis.step(layout, last), line_offsets.size)
    for at in 0..size * (axis.size - 1) by layout.words {
      for word, change in step { line_offsets.push(line_offsets[at + word] + change) }
    }
  }

  line_size = axes[0].size
  Shape {
    layout,
    slots: line_offsets.size / layout.words * line_size,
    step: axes[0].step(layout, last),
    axes,
    shared_bits,
    line_offsets,
    line_size: u32(line_size),
    reciprocal: (1 << 40).ceil_div(line_size),
  }
}

// Returns what one step along an axis adds to each word of a key. The last exponent rises with the
// degree, and falls as any other exponent rises.
fn Axis.step(self, layout: Layout, last: Field) -> List<Int> {
  var step = List.filled(layout.words, 0)
  step[@field.word] = Int(@field.unit() << @twos)
  step[last.word] += Int(last.unit() << @twos)
    * (if @field == layout.degree_field() { 1 } else { -1 })
  step
}

pub inline fn Shape.slots_of<fixed>(self, keys: [u64]) -> List<u32> {
  words = @layout.words_as<fixed>()
  var slots = List.filled(keys.size / words, u32(0)), stride = 1
  for axis in @axes {
    word = if fixed == 1 { 0 } else { axis.field.word }
    digit = axis.digit(stride)
    for at, edit slot in slots { slot = u32(slot + digit.share_of(keys[at * words + word])) }
    stride *= axis.size
  }

  slots
}

pub inline fn Shape.share_a_block(self, a: [u64], b: [u64]) -> Bool {
  var difference: u64 = 0
  for at, word in a { difference |= (word ^ b[at]) & @shared_bits[at] }
  difference == 0
}

// Returns what a slot adds to one word of its block's key.
pub inline fn Shape.offset<fixed>(self, slot: Slot, word: Int) -> Int {
  line = (slot * @reciprocal) >> 40
  @line_offsets[line * @layout.words_as<fixed>() + word] + (slot - line * @line_size) * @step[word]
}
