// What arithmetic on keys does to their exponents, for keys of any number of words.

import ./internals/layout { Layout, Shift }
import ./internals/page { exceeds }
import ./internals/shape { Axis, most_slots }
import ./internals/word { Format, integer_order_is_field_order }

// A key gives back the exponents that were packed in it, and their sum.
pub proof fn unpacking_gives_the_exponents(layout: Layout, key: [u64], exponents: [Int]) {
  require key.size <= Size.max_items(), layout.encodes(key, exponents)
  claim if layout.exponents(key) returns unpacked { unpacked == exponents }
  claim layout.degree(key) == exponents.sum()
}

// If the fields can hold a product's degree, then adding its keys word by word adds each exponent,
// and none spills.
pub proof fn adding_keys_adds_exponents(
  layout: Layout,
  a: [u64],
  b: [u64],
  product: [u64],
  in_a: [Int],
  in_b: [Int],
  in_product: [Int],
) {
  require layout.encodes(a, in_a), layout.encodes(b, in_b)
  require in_a.sum() + in_b.sum() <= layout.format.capacity()
  require product.size == a.size, every at in 0..a.size { product[at] == a[at] + b[at] }
  require adds_up(in_a, in_b, in_product)
  claim layout.encodes(product, in_product)

  (format, count) = (layout.format, layout.format.count)
  guards_are_clear(layout, a, in_a)
  guards_are_clear(layout, b, in_b)
  prove every at in 0..product.size { format.is_within_fields(product[at]) } by {
    adds_one_field(format, a[at], b[at], product[at], 0)
  }

  prove every n in 0..layout.words * count {
    layout.field_at(product, n) == layout.field_at(a, n) + layout.field_at(b, n)
  } by {
    adds_one_field(format, a[n / count], b[n / count], product[n / count], count - 1 - n % count)
  }
}

// The subtraction test passes exactly when no exponent is larger than the other term's.
pub proof fn divisibility_is_by_exponents(
  layout: Layout,
  a: [u64],
  b: [u64],
  in_a: [Int],
  in_b: [Int],
) {
  require layout.encodes(a, in_a), layout.encodes(b, in_b)
  claim layout.divides(a, b) == every at in 0..in_a.size { in_a[at] <= in_b[at] }

  (format, count) = (layout.format, layout.format.count)
  guards_are_clear(layout, a, in_a)
  guards_are_clear(layout, b, in_b)
  if every at in 0..in_a.size { in_a[at] <= in_b[at] } {
    prove in_a.sum() <= in_b.sum()
    prove every word in 0..layout.words { format.divides(a[word], b[word]) } by {
      divides_one_word(layout, a, b, word)
    }
  }
}

// If that test passes, then subtracting the keys word by word subtracts each exponent.
pub proof fn subtracting_keys_subtracts_exponents(
  layout: Layout,
  a: [u64],
  b: [u64],
  quotient: [u64],
  in_a: [Int],
  in_b: [Int],
  in_quotient: [Int],
) {
  require layout.encodes(a, in_a), layout.encodes(b, in_b), layout.divides(a, b)
  require quotient.size == a.size, every at in 0..a.size { quotient[at] == b[at] - a[at] }
  require adds_up(in_a, in_quotient, in_b)
  claim layout.encodes(quotient, in_quotient)

  (format, count) = (layout.format, layout.format.count)
  guards_are_clear(layout, a, in_a)
  guards_are_clear(layout, b, in_b)
  degrees_add_up(in_a, in_quotient, in_b)
  prove every at in 0..quotient.size { format.is_within_fields(quotient[at]) }

  prove every n in 0..layout.words * count {
    layout.field_at(quotient, n) == layout.field_at(b, n) - layout.field_at(a, n)
  } by {
    subtracts_one_field(
      format,
      a[n / count],
      b[n / count],
      quotient[n / count],
      count - 1 - n % count,
    )
  }
}

// One key is the greater if its degree is higher, or if that ties and its exponent is higher at the
// `first` variable where they differ.
pub proof fn key_order_is_graded_lexicographic(
  layout: Layout,
  a: [u64],
  b: [u64],
  in_a: [Int],
  in_b: [Int],
  first: Int,
) {
  require layout.encodes(a, in_a), layout.encodes(b, in_b)
  require in_a.sum() > in_b.sum()
    or (in_a.sum() == in_b.sum()
      and 0 <= first < in_a.size
      and in_a[first] > in_b[first]
      and in_a[..first] == in_b[..first])
  claim exceeds(a, b) and not exceeds(b, a)

  first_field_decides(layout, a, b, if in_a.sum() > in_b.sum() { 0 } else { first + 1 })
}

// A term has only one key, so terms whose keys differ aren't repeats.
pub proof fn keys_are_unique(layout: Layout, a: [u64], b: [u64], exponents: [Int]) {
  require layout.encodes(a, exponents), layout.encodes(b, exponents)
  claim a == b

  prove every word in 0..layout.words { a[word] == b[word] } by {
    fields_of_word(layout, a, word)
    fields_of_word(layout, b, word)
    same_fields_make_the_same_word(layout.format, a[word], b[word])
  }
}

// A slot's digit is read from just its own field, whatever the neighboring fields hold.
pub proof fn a_digit_reads_its_own_field(format: Format, axis: Axis, stride: Int, word: u64) {
  require axis.field.mask == format.capacity(), (axis.size - 1) << axis.twos <= format.capacity()
  require axis.field.of(word) >> axis.twos < axis.size <= most_slots
  claim if axis.digit(stride) returns digit {
    digit.share_of(word) == (axis.field.of(word) >> axis.twos) * stride
  }

  if axis.field.shift + axis.twos < 64 {
    shifts_add_up(word, axis.field.shift, axis.twos)
    short_mask_is_enough(word >> axis.field.shift, format, axis.twos, u64(axis.size - 1))
  }
}

proof fn shifts_add_up(word: u64, first: Shift, second: Shift) {
  require first + second < 64
  claim word >> (first + second) == (word >> first) >> second by bits
}

proof fn short_mask_is_enough(word: u64, format: Format, twos: Shift, highest: u64) {
  spec value = (word & format.capacity()) >> twos

  require highest << twos <= format.capacity(), value <= highest, highest < most_slots

  claim (word >> twos) & ((1 << highest.bit_width()) - 1) == value by bits
}

spec fn adds_up(a: [Int], b: [Int], total: [Int]) -> Bool {
  a.size == b.size and a.size == total.size and every at in 0..a.size { total[at] == a[at] + b[at] }
}

proof fn degrees_add_up(a: [Int], b: [Int], total: [Int]) {
  require adds_up(a, b, total)
  claim total.sum() == a.sum() + b.sum()
}

proof fn adds_one_field(format: Format, a: u64, b: u64, sum: u64, index: Int) {
  require format.has_clear_guards(a), format.has_clear_guards(b), sum == a + b
  require format.is_within_fields(a), format.is_within_fields(b), 0 <= index < format.count
  claim format.is_within_fields(sum) by bits
  claim format.field(sum, index) == format.field(a, index) + format.field(b, index) by {
    prove sum == format.product(a, b)
  }
}

proof fn subtracts_one_field(format: Format, a: u64, b: u64, difference: u64, index: Int) {
  require format.has_clear_guards(a),
    format.has_clear_guards(b),
    format.divides(a, b),
    difference == b -% a
  require format.is_within_fields(a), format.is_within_fields(b), 0 <= index < format.count
  claim a <= b and format.is_within_fields(difference) by bits
  claim format.field(difference, index) + format.field(a, index) == format.field(b, index) by bits
}

proof fn same_fields_make_the_same_word(format: Format, a: u64, b: u64) {
  require format.is_within_fields(a), format.is_within_fields(b)
  require every index in 0..32 {
    if index < format.count { format.field(a, index) == format.field(b, index) }
  }

  claim a == b by bits
}

// Says which of a key's fields are in one of its words.
proof fn fields_of_word(layout: Layout, key: [u64], word: Int) {
  spec count = layout.format.count

  require 0 <= word < key.size

  claim every index in 0..count {
    0 <= (word + 1) * count - 1 - index < key.size * count
      and layout.format.field(key[word], index)
        == layout.field_at(key, (word + 1) * count - 1 - index)
  }
}

proof fn guards_are_clear(layout: Layout, key: [u64], exponents: [Int]) {
  require layout.encodes(key, exponents)
  claim every word in 0..key.size { layout.format.has_clear_guards(key[word]) } by {
    fields_of_word(layout, key, word)
  }
}

proof fn divides_one_word(layout: Layout, a: [u64], b: [u64], word: Int) {
  require 0 <= word < a.size, a.size == b.size
  require layout.format.has_clear_guards(a[word]), layout.format.has_clear_guards(b[word])
  require every n in 0..a.size * layout.format.count {
    layout.field_at(a, n) <= layout.field_at(b, n)
  }

  claim layout.format.divides(a[word], b[word])

  fields_of_word(layout, a, word)
}

proof fn first_field_decides(layout: Layout, a: [u64], b: [u64], first: Int) {
  require a.size == b.size, 0 <= first < a.size * layout.format.count
  require every at in 0..a.size {
    layout.format.is_within_fields(a[at]) and layout.format.is_within_fields(b[at])
  }

  require every n in 0..first { layout.field_at(a, n) == layout.field_at(b, n) }
  require layout.field_at(a, first) > layout.field_at(b, first)
  claim exceeds(a, b) and not exceeds(b, a)

  (format, count) = (layout.format, layout.format.count)
  prove every word in 0..first / count { a[word] == b[word] } by {
    fields_of_word(layout, a, word)
    same_fields_make_the_same_word(format, a[word], b[word])
  }

  fields_of_word(layout, a, first / count)
  integer_order_is_field_order(
    format,
    b[first / count],
    a[first / count],
    count - 1 - first % count,
  )
}
