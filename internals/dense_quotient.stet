// Finds a quotient whose degree is so low that a table can have a slot for each possible term.
//
// A slot has a digit for the degree and for each exponent but the last, so slots are in the order
// of their keys, and the heap can hold them in place of keys. There's then nothing to hash.

import ./layout { Field, Layout }
import ./modular { Factor, Modulus }
import ./page { is_narrow }
import ./quotient { Tail }
import ./terms { Flat, Terms, Writer }

pub const most_slots = 1 << 18

// Clearing a slot takes about as long as this share of a pair of terms.
const cells_per_slot = 64

// `fields` are those of the digits, from the most significant, and `last` is the last exponent's.
pub type Numbering { layout: Layout, fields: List<Field>, last: Field, radix: Int, slots: Size }
  where 1 <= radix <= most_slots and fields.size > 0

// Returns how many slots a table is worth, for these numbers of terms.
pub fn room_for(multiples: Size, divisor: Size) -> Size {
  room = min(multiples * divisor / cells_per_slot, most_slots)
  if room < cells_per_slot { 0 } else { room }
}

// Returns none if the table would have more than `room` slots. The keys are the dividend's and the
// divisor's.
pub fn Numbering.of(multiples: [u64], divisor: [u64], layout: Layout, room: Size) -> Numbering? {
  degree = layout.degree(multiples) - layout.degree(divisor)
  if degree >= room { return none }

  var used = layout.constant_key()
  for keys in [multiples, divisor] {
    for key in keys.chunks(layout.words) {
      for at, word in key { used[at] |= word }
    }
  }

  var fields = layout.fields().filter(field => field.of(used[field.word]) != 0)
  last = try fields.pop()
  fields.insert(0, layout.degree_field())
  slots = try (degree + 1).checked_pow(fields.size)
  if slots > room { none } else { Numbering { layout, fields, last, radix: degree + 1, slots } }
}

// Returns the slot of one term divided by another. It may be negative, if it's to be added to a
// slot.
fn Numbering.slot(self, key: [u64], divisor: [u64]) -> Int {
  var slot = 0
  for field in @fields {
    slot = slot * @radix + (Int(field.of(key[field.word])) - Int(field.of(divisor[field.word])))
  }

  slot
}

fn Numbering.write_key(self, slot: Int, edit key: [u64]) {
  key.fill(0)
  var digits = u32(slot), spent = 0
  for field in reverse @fields[1..] {
    key[field.word] += digits % u32(@radix) * field.unit()
    spent += digits % u32(@radix)
    digits /= u32(@radix)
  }

  key[0] += digits * @fields[0].unit()
  key[@last.word] += u64(digits - spent) * @last.unit()
}

pub fn find<fixed>(
  multiples: Flat,
  tail: Tail<fixed>,
  numbering: Numbering,
  prime: Modulus,
) -> Terms {
  words = numbering.layout.words

  // A term that needs more than the quotient's degree is never used, and its slot may not be an
  // Int.
  var offsets = List.filled(tail.coefficients.size, 0)
  for group, need in tail.needs.chunks(words) {
    if numbering.layout.exponents(need).sum() >= numbering.radix { continue }
    for at in tail.starts[group]..tail.starts[group + 1] {
      offsets[at] = numbering.slot(tail.keys.chunk(at, words), tail.leading)
    }
  }

  var sums = List.filled(numbering.slots, unqueued), heap = Heap<Int>()
  for at, coefficient in multiples.coefficients {
    slot = numbering.slot(multiples.keys.chunk(at, words), tail.leading)
    sums[slot] = coefficient
    heap.push(slot, (a, b) => a > b)
  }

  var out = Writer.new(numbering.layout, prime, heap.size), key = numbering.layout.constant_key()
  while heap.pop((a, b) => a > b) is some(slot) {
    coefficient = tail.inverse.times(sums[slot], prime)
    if coefficient == 0 { continue }

    numbering.write_key(slot, edit key)
    out.push(key, coefficient)
    factor = Factor.new(prime - coefficient, prime)
    tail.each_usable_range(key, (start, end) => {
      var at = start
      loop {
        decreases end - at

        at += add_while_queued(
          slot,
          factor,
          offsets[at..end],
          tail.coefficients[at..end],
          prime,
          edit sums,
        )
        if at == end { return }
        sums[slot + offsets[at]] = factor.times(tail.coefficients[at], prime)
        heap.push(slot + offsets[at], (a, b) => a > b)
        at += 1
      }
    })
  }

  out.finish()
}

// This marks a slot that has never been in the heap.
const unqueued = u64.max_value()

// Returns how many products it added before it came to a slot that isn't in the heap.
fn add_while_queued(
  slot: Int,
  factor: Factor,
  offsets: [Int],
  coefficients: [u64],
  prime: Modulus,
  edit sums: [u64],
) -> Size {
  require offsets.size == coefficients.size

  // A slot gets at most one product for each other slot, so narrow ones needn't be reduced.
  if is_narrow(prime) {
    update_each(slot, offsets, edit sums, (at, sum) => sum + factor.value * coefficients[at])
  } else {
    update_each(
      slot,
      offsets,
      edit sums,
      (at, sum) => modular.add(sum, factor.times(coefficients[at], prime), prime),
    )
  }
}

inline fn update_each(
  slot: Int,
  offsets: [Int],
  edit sums: [u64],
  updated: fn(Int, u64) -> u64,
) -> Size {
  for at, offset in offsets {
    edit sum = sums[slot + offset]
    if sum == unqueued { return at }
    sum = updated(at, sum)
  }

  offsets.size
}
