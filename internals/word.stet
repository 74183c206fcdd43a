// One 64-bit word, cut into fields of equal width.
//
// The top bit of each field is its guard, and is 0 in a stored word. So a sum's carry stops in the
// guard, and a difference that borrows sets it. Field 0 is the least significant.

pub type Width = Int where 2 <= it <= 64
pub type Count = Int where 1 <= it <= 32

// These run from the narrowest to the widest. A width is left out if a wider one fits as many
// fields.
pub table Format | width: Width | count: Count | guards: u64 {
  bits_2         | 2            | 32           | 0xaaaa_aaaa_aaaa_aaaa
  bits_3         | 3            | 21           | 0x4924_9249_2492_4924
  bits_4         | 4            | 16           | 0x8888_8888_8888_8888
  bits_5         | 5            | 12           | 0x0842_1084_2108_4210
  bits_6         | 6            | 10           | 0x0820_8208_2082_0820
  bits_7         | 7            | 9            | 0x4081_0204_0810_2040
  bits_8         | 8            | 8            | 0x8080_8080_8080_8080
  bits_9         | 9            | 7            | 0x4020_1008_0402_0100
  bits_10        | 10           | 6            | 0x0802_0080_2008_0200
  bits_12        | 12           | 5            | 0x0800_8008_0080_0800
  bits_16        | 16           | 4            | 0x8000_8000_8000_8000
  bits_21        | 21           | 3            | 0x4000_0200_0010_0000
  bits_32        | 32           | 2            | 0x8000_0000_8000_0000
  bits_64        | 64           | 1            | 0x8000_0000_0000_0000
}

// The largest value that leaves a field's guard clear.
pub inline fn Format.capacity(self) -> u64 { u64.max_value() >> (65 - @width) }

// Returns a field, along with its guard.
pub inline fn Format.field(self, word: u64, index: Int) -> u64 {
  require 0 <= index < @count

  (word >> (index * @width)) & (u64.max_value() >> (64 - @width))
}

// Returns a word that has `value` in one field, and 0 in the others.
pub inline fn Format.only(self, value: u64, index: Int) -> u64 {
  require 0 <= index < @count, value <= @capacity()
  claim every other in 0..32 {
    if other < @count {
      @field(result, other) == if other == index { value } else { 0 }
    }
  } by bits

  claim @is_within_fields(result) by bits

  value << (index * @width)
}

pub inline fn Format.has_clear_guards(self, word: u64) -> Bool {
  claim result == every index in 0..32 {
    if index < @count { @field(word, index) <= @capacity() }
  } by bits

  (word & @guards) == 0
}

// Multiplies two terms, by adding all their exponents at once. A sum that's too large for its field
// sets that field's guard, and leaves its neighbors alone.
pub inline fn Format.product(self, a: u64, b: u64) -> u64 {
  claim if @has_clear_guards(a) and @has_clear_guards(b) {
    every index in 0..32 {
      if index < @count { @field(result, index) == @field(a, index) + @field(b, index) }
    }
  } by bits

  a + b
}

// Whether no field of `a` is larger than the same field of `b`. The lowest one that is has to
// borrow, which sets its guard.
pub inline fn Format.divides(self, a: u64, b: u64) -> Bool {
  claim if @has_clear_guards(a) and @has_clear_guards(b) {
    result == every index in 0..32 {
      if index < @count { @field(a, index) <= @field(b, index) }
    }
  } by bits

  ((b -% a) & @guards) == 0
}

// Divides the term `b` by the term `a`.
pub inline fn Format.quotient(self, b: u64, a: u64) -> u64 {
  claim if @has_clear_guards(a) and @has_clear_guards(b) and @divides(a, b) {
    every index in 0..32 {
      if index < @count { @field(result, index) + @field(a, index) == @field(b, index) }
    }
  } by bits

  b - a
}

// Returns the least term that both terms divide, which has the larger of each two fields.
pub inline fn Format.common_multiple(self, a: u64, b: u64) -> u64 {
  claim if @has_clear_guards(a) and @has_clear_guards(b) and @is_within_fields(b) {
    every index in 0..32 {
      if index < @count {
        @field(result, index) == max(@field(a, index), @field(b, index))
      }
    }
  } by bits

  // A guard survives the subtraction where a's field is at least b's.
  survivors = ((a | @guards) - b) & @guards
  from_a = survivors - (survivors >> (@width - 1))
  (a & from_a) | (b & ~from_a)
}

// Comparing two words compares their highest fields that differ.
pub proof fn integer_order_is_field_order(format: Format, a: u64, b: u64, first: Int) {
  require format.is_within_fields(a), format.is_within_fields(b)
  require 0 <= first < format.count, format.field(a, first) < format.field(b, first)
  require every index in 0..32 {
    if first < index < format.count { format.field(a, index) == format.field(b, index) }
  }

  claim a < b by bits
}

// The bits that are left over above the top field are 0.
pub spec fn Format.is_within_fields(self, word: u64) -> Bool {
  (word >> (@count * @width - 1)) <= 1
}

// This is 2^64 divided by the golden ratio. No simple fraction is near that ratio, so its multiples
// spread out evenly as they wrap around.
pub const golden_fraction: u64 = 0x9e37_79b9_7f4a_7c15

// Mixes some words into one, whose high bits suit a hash table.
pub inline fn hash(words: Size, word: fn(Int) -> u64) -> u64 {
  var mixed: u64 = 0
  for at in 0..words {
    bits = mixed.rotate_left(23) ^ word(at)
    mixed = (bits ^ (bits >> 29)) *% golden_fraction
  }

  mixed
}
