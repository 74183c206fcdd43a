// The running sums for one block of a product, with one for each slot.

import masks
import ./limbs { largest_sum }
import ./modular { Factor, Modulus }
import ./page { is_narrow }
import ./tiles { Tiling, overhang }

// The marks are searched this many at a time.
pub const mark_group = 64

// Some terms of one block, from the highest slot down. The coefficients are in the list that suits
// the prime, and the other is empty.
pub data Block { slots: [u32], narrow: [u16], wide: [u64] }

pub type Sums {
  prime: Modulus,
  // Sums aren't reduced until they're drained. Only one of these lists is used.
  narrow: List<u64>,
  wide: List<i128>,
  tiled: List<F64>,
  // The weight of each table in `tiled`.
  weights: List<Factor>,
  // A sum can be nonzero only if it's marked, and all the marks are from `lowest` up to `end`.
  marks: List<u8>,
  lowest: Int,
  end: Int = 0,
}

// There are weights only if the blocks are tiled.
pub fn Sums.new(slots: Size, prime: Modulus, weights: [Factor]) -> Sums {
  size = slots.round_up(mark_group)
  untiled = if weights.is_empty() { size } else { 0 }
  Sums {
    prime,
    narrow: List.filled(if is_narrow(prime) { untiled } else { 0 }, u64(0)),
    wide: List.filled(if is_narrow(prime) { 0 } else { untiled }, i128(0)),
    tiled: List.filled(weights.size * (size + overhang), 0.0),
    weights,
    marks: List.filled(size, u8(0)),
    lowest: size,
  }
}

// Adds the product of every term of one block and every term of another.
pub inline fn Sums.add_product(edit self, a: Block, b: Block) {
  (lowest, end) = @reach(a, b)

  // Where the products are thick, it's cheaper to mark all the slots that they might land in.
  is_thick = 2 * a.slots.size * b.slots.size >= end - lowest
  if is_thick { @marks[lowest..end].fill(1) }

  shorter = if a.slots.size <= b.slots.size { a } else { b }
  longer = if a.slots.size <= b.slots.size { b } else { a }
  match (@wide.is_empty(), is_thick) {
    (true, true) => add_narrow<0>(shorter, longer, edit @narrow, edit @marks)
    (true, false) => add_narrow<1>(shorter, longer, edit @narrow, edit @marks)
    (false, true) => add_wide<0>(shorter, longer, @prime, edit @wide, edit @marks)
    (false, false) => add_wide<1>(shorter, longer, @prime, edit @wide, edit @marks)
  }
}

// Does the same for two blocks that are a row and a column of a tiling.
pub fn Sums.add_tiled(edit self, a: Block, b: Block, tiling: Tiling, row: Int, column: Int) {
  (lowest, end) = @reach(a, b)
  @marks[lowest..end].fill(1)
  tiling.add_product(row, column, edit @tiled)
}

// Notes the range of slots that two blocks' products land in, and returns it.
inline fn Sums.reach(edit self, a: Block, b: Block) -> (Int, Int) {
  lowest = Int(a.slots[a.slots.size - 1]) + b.slots[b.slots.size - 1]
  end = Int(a.slots[0]) + b.slots[0] + 1
  (@lowest, @end) = (min(@lowest, lowest), max(@end, end))
  (lowest, end)
}

// `marking` is 1 if each slot has to be marked as it's reached.
fn add_narrow<marking>(a: Block, b: Block, edit sums: [u64], edit marks: [u8]) {
  require marks.size == sums.size, a.narrow.size == a.slots.size, b.narrow.size == b.slots.size

  each_pair(
    a.slots,
    b.slots,
    row => u64(a.narrow[row]),
    (slot, factor, column) => {
      sums[slot] += factor * b.narrow[column]
      if marking == 1 { marks[slot] = 1 }
    },
  )
}

fn add_wide<marking>(a: Block, b: Block, prime: Modulus, edit sums: [i128], edit marks: [u8]) {
  require marks.size == sums.size, a.wide.size == a.slots.size, b.wide.size == b.slots.size

  each_pair(
    a.slots,
    b.slots,
    row => Int(prime - a.wide[row]),
    (slot, factor, column) => {
      sums[slot] = modular.subtract_product(sums[slot], factor, Int(b.wide[column]), prime)
      if marking == 1 { marks[slot] = 1 }
    },
  )
}

// Passes `visit` each pair's slot, its row's factor and its column. It takes two rows at a time,
// which halves the reading of columns.
inline fn each_pair<F: Plain>(
  rows: [u32],
  columns: [u32],
  factor: fn(Int) -> F,
  visit: fn(Int, F, Int),
) {
  for row in 0..rows.size - 1 by 2 {
    (first, second) = (factor(row), factor(row + 1))
    (first_slot, second_slot) = (Int(rows[row]), Int(rows[row + 1]))
    for column, slot in columns {
      visit(first_slot + slot, first, column)
      visit(second_slot + slot, second, column)
    }
  }

  if rows.size % 2 == 1 {
    (last, last_slot) = (factor(rows.size - 1), Int(rows[rows.size - 1]))
    for column, slot in columns { visit(last_slot + slot, last, column) }
  }
}

// Passes `visit` each slot that has a sum, from the highest down, with its residue. That may be
// zero. All the sums are zero afterward.
pub inline fn Sums.drain(edit self, visit: fn(Int, u64)) {
  if not @tiled.is_empty() {
    size = @marks.size + overhang
    each_mark(edit @marks, @lowest, @end, slot => {
      var total: u64 = 0
      for plane, weight in @weights {
        sum = replace(edit @tiled[plane * size + slot], 0.0)
        if sum == 0.0 { continue }
        whole = sum.to_int(-largest_sum, largest_sum) else panic("a sum may have been rounded")
        share = weight.times(u64(whole.abs()), @prime)
        total = modular.add(total, [share, modular.negate(share, @prime)][Int(whole < 0)], @prime)
      }

      if total != 0 { visit(slot, total) }
    })
  } else if @wide.is_empty() {
    one = Factor.new(1, @prime)
    each_mark(edit @marks, @lowest, @end, slot => {
      sum = replace(edit @narrow[slot], 0)
      if sum != 0 { visit(slot, one.times(sum, @prime)) }
    })
  } else {
    each_mark(edit @marks, @lowest, @end, slot => {
      sum = replace(edit @wide[slot], 0)
      if sum != 0 { visit(slot, modular.reduce(sum, @prime)) }
    })
  }

  (@lowest, @end) = (@marks.size, 0)
}

// Removes the highest sum from `floor` up whose residue isn't zero, and returns its slot and that
// residue. The sums mustn't be tiled.
pub inline fn Sums.pop(edit self, floor: Int) -> (Int, u64)? {
  while @end > floor and @marks[floor..@end].find_last(1) is some(at) {
    decreases @end

    slot = floor + at
    (@marks[slot], @end) = (0, slot)
    residue = if @wide.is_empty() {
      replace(edit @narrow[slot], 0) % @prime
    } else {
      modular.reduce(replace(edit @wide[slot], 0), @prime)
    }

    if residue != 0 { return (slot, residue) }
  }

  none
}

// Visits and clears each mark in a range, from the highest down.
pub inline fn each_mark(edit marks: [u8], lowest: Int, end: Int, visit: fn(Int)) {
  for at in reverse lowest / mark_group..end.ceil_div(mark_group) {
    edit some_marks = marks.chunk(at, mark_group)
    var found = masks.bitmask_x64(lane => some_marks[lane] != 0)
    if found == 0 { continue }

    some_marks.fill(0)
    found = found.reverse_bits()
    while found != 0 {
      visit((at + 1) * mark_group - 1 - masks.first_set_bit(found))
      found = masks.clear_first_set_bit(found)
    }
  }
}
