// Where a term's exponents go in its key.
//
// A key is one integer, stored as words with the most significant first. Its top field is the total
// degree, and the exponents follow in the order of their variables. So the larger of two keys is
// the one that comes first in graded lexicographic order. No field crosses from one word to the
// next, which lets each word be added or subtracted by itself.

part proofs/layout

import masks
import ./word { Format }

pub type Degree = Int where it >= 0

pub type Layout {
  pub readonly variables: Size,
  pub readonly words: Size,
  pub readonly format: Format,
} where words >= 1
  // There's a field for the degree and for each variable, and wider fields wouldn't be enough.
  claim @words * @format.count > @variables
  claim every wider: Format {
    if wider.count < @format.count { @words * wider.count <= @variables }
  }

pub Layout is Equal

// Returns the layout for terms up to a total degree, which no single exponent can exceed. It has as
// few words as it can, and then fields that are as wide as those allow. So two layouts for the same
// variables only differ if they have different numbers of words.
pub fn Layout.new(variables: Size, degree: Degree) -> Layout {
  require variables <= Size.max_items()
  claim never panics
  claim result.variables == variables
  claim result.format.capacity() >= degree
  claim result.words * result.format.count > variables

  narrowest = Format.all.first_where(format => format.capacity() >= degree)
    else panic("64 bits hold any degree")
  words = variables / narrowest.count + 1
  format = Format.all.last_where(format => words * format.count > variables)
    else panic("the narrowest format fits")
  Layout { variables, words, format }
}

// Returns the layout for the same variables and another degree, which is usually this one.
pub inline fn Layout.for_degree(self, degree: Degree) -> Layout {
  claim result.variables == @variables and result.format.capacity() >= degree

  if @words == 1 and degree <= @format.capacity() { self } else { Layout.new(@variables, degree) }
}

// Returns whichever layout has room for the terms of both.
pub inline fn Layout.or_wider(self, other: Layout) -> Layout {
  claim if @variables == other.variables {
    result.format.capacity() == max(@format.capacity(), other.format.capacity())
  }

  if @words >= other.words { self } else { other }
}

pub inline fn Layout.can_hold_product(self, a: Degree, b: Degree) -> Bool {
  claim result == (a + b <= @format.capacity())

  u64(a) + u64(b) <= @format.capacity()
}

// Returns a key's field with its guard. Field 0 is the degree, and field 1 is the first exponent.
pub spec fn Layout.field_at(self, key: [u64], n: Int) -> Int {
  if n < 0 { return 0 }
  @format.field(key.get(n / @format.count) else 0, @format.count - 1 - n % @format.count)
}

// The key has these exponents and their sum, with no guard or other bit set.
pub spec fn Layout.encodes(self, key: [u64], exponents: [Int]) -> Bool {
  key.size == @words
    and exponents.size == @variables
    and (every word in key { @format.is_within_fields(word) })
    and @field_at(key, 0) == exponents.sum()
    and exponents.sum() <= @format.capacity()
    and every n in 1..@words * @format.count { @field_at(key, n) == (exponents.get(n - 1) else 0) }
}

// A hot loop is generic over `fixed`, the number of words in a key, which lets the compiler unroll
// every loop over them. If it's 0, that number is only known at run time.
pub inline fn Layout.words_as<fixed>(self) -> Size {
  if fixed > 0 { fixed } else { @words }
}

// Where the degree or an exponent is, for a loop that reads it from many keys.
pub data Field { word: Size, shift: Shift, mask: Mask }

// No mask includes a word's top bit, which is either a guard or unused.
pub type Mask = u64 where it < 1 << 63

pub type Shift = Int where 0 <= it < 64

pub inline fn Field.of(self, word: u64) -> u64 { (word >> @shift) & @mask }

// Returns a word that has 1 in this field.
pub inline fn Field.unit(self) -> u64 { u64(1) << @shift }

pub spec fn Layout.locates(self, field: Field, n: Int) -> Bool {
  field.word == n / @format.count
    and field.shift == (@format.count - 1 - n % @format.count) * @format.width
    and field.mask == @format.capacity()
}

pub inline fn Layout.degree_field(self) -> Field {
  claim @locates(result, 0)

  Field { word: 0, shift: (@format.count - 1) * @format.width, mask: @format.capacity() }
}

pub fn Layout.field(self, variable: Size) -> Field {
  claim @locates(result, variable + 1)

  (word, index) = @position(variable)
  Field { word, shift: index * @format.width, mask: @format.capacity() }
}

pub fn Layout.fields(self) -> List<Field> {
  List.filled_by(@variables, variable => @field(variable))
}

// Steps through a key's fields, without the division that `field` needs.
pub inline fn Layout.field_after(self, field: Field) -> Field {
  if field.shift > 0 { return Field { ..field, shift: field.shift - @format.width } }
  Field { ..@degree_field(), word: field.word + 1 }
}

pub fn Layout.degree(self, key: [u64]) -> Degree {
  claim result == @field_at(key, 0)

  Int(@format.field(key[0], @format.count - 1))
}

pub fn Layout.exponent(self, key: [u64], variable: Size) -> Degree {
  claim result == @field_at(key, variable + 1)

  (word, index) = @position(variable)
  Int(@format.field(key[word], index))
}

pub fn Layout.exponents(self, key: [u64]) -> List<Int> {
  claim result.size == @variables
  claim every variable, exponent in result { exponent == @field_at(key, variable + 1) }

  List.filled_by(@variables, variable => @exponent(key, variable))
}

// Returns the word that holds a variable's exponent, and its field in that word.
fn Layout.position(self, variable: Size) -> (Int, Int) {
  require variable < @variables

  ((variable + 1) / @format.count, @format.count - 1 - (variable + 1) % @format.count)
}

// Returns how many fields two different keys agree on before the first where they don't.
pub inline fn Layout.first_difference(self, a: [u64], b: [u64]) -> Int {
  var word = 0
  while a[word] == b[word] { word += 1 }
  bit = (a[word] ^ b[word]).bit_width() - 1
  (word + 1) * @format.count - 1 - Int(u32(bit) / u32(@format.width))
}

// Whether the term `a` divides the term `b`.
pub inline fn Layout.divides(self, a: [u64], b: [u64]) -> Bool {
  every word in 0..b.size { @format.divides(a[word], b[word]) }
}

// Passes `visit` the position of each of some keys whose every word `passes` with the same word of
// `key`. The keys are tested a batch at a time, with no branch, since a match is hard to predict.
// `fixed` has to be 1 for keys of one word.
pub inline fn Layout.each_match<fixed>(
  self,
  keys: [u64],
  key: [u64],
  passes: fn(u64, u64) -> Bool,
  visit: fn(Int),
) {
  (words, first) = (@words_as<fixed>(), key[0])
  count = keys.size / words
  for start in 0..count by 32 {
    var found: u64 = 0
    if fixed == 1 and start + 32 <= keys.size {
      found = masks.bitmask_x32(lane => passes(keys[start + lane], first))
    } else {
      for at in reverse start..min(count, start + 32) {
        other = keys.chunk(at, words)
        found = 2 * found + u64(passes(other[0], first) & (fixed == 1 or passes(other[1], key[1])))
      }
    }

    while found != 0 {
      at = start + masks.first_set_bit(found)
      found = masks.clear_first_set_bit(found)
      if every word in 2..words { passes(keys[at * words + word], key[word]) } { visit(at) }
    }
  }
}

// Returns the key of a constant term, which also serves as scratch space.
pub fn Layout.constant_key(self) -> List<u64> {
  claim result.size == @words

  List.filled(@words, u64(0))
}

// Returns the key of one variable by itself.
pub fn Layout.key_of(self, variable: Size) -> List<u64> {
  claim result.size == @words

  var key = @constant_key()
  key[0] = @degree_field().unit()
  key[@field(variable).word] |= @field(variable).unit()
  key
}

pub fn Layout.pack(self, exponents: [Int], edit key: [u64]) {
  require exponents.size == @variables, key.size == @words
  proved require exponents.sum() <= @format.capacity()
  claim @encodes(key, exponents)

  key.fill(0)
  key[0] = @format.only(u64(exponents.sum()), @format.count - 1)
  for variable, exponent in exponents {
    invariant @field_at(key, 0) == exponents.sum()
    invariant every n in 1..@words * @format.count {
      @field_at(key, n) == if n <= variable { exponents[n - 1] } else { 0 }
    }

    spec before = key
    (word, index) = @position(variable)
    key[word] |= @format.only(u64(exponent), index)
    proof sets_one_field(self, before, key, variable + 1, u64(exponent))
  }
}

pub fn Layout.packed(self, exponents: [Int]) -> List<u64> {
  require exponents.sum() <= @format.capacity()

  var key = @constant_key()
  @pack(exponents, edit key)
  key
}

// Writes some keys from another layout in this one, whose fields have to be wide enough for them.
pub fn Layout.repack(self, source: Layout, source_keys: [u64], edit keys: [u64]) {
  require source.variables == @variables

  // Widening or narrowing changes no exponent.
  claim every at in 0..keys.size / @words {
    @is_same_term(@key_at(keys, at), source, source.key_at(source_keys, at))
  }

  // Layouts with equally many words have the same fields.
  proof more_words_are_wider(self, source)
  if source.words == @words { return keys.copy_from(source_keys) }

  keys.fill(0)
  count = keys.size / @words

  var from = source.degree_field(), to = @degree_field()
  for n in 0..@variables + 1 {
    // Both layouts are at the same field, and every key has those before it.
    invariant source.locates(from, n) and @locates(to, n)
    invariant every at in 0..count {
      @has_copied(@key_at(keys, at), source, source.key_at(source_keys, at), n)
    }

    spec before = keys
    @copy_field(source, source_keys, from, edit keys, to, count)
    prove every at in 0..count {
      @has_copied(@key_at(keys, at), source, source.key_at(source_keys, at), n + 1)
    } by {
      copies_one_more(
        self,
        @key_at(before, at),
        to,
        source,
        source.key_at(source_keys, at),
        from,
        n,
      )
    }

    proof steps_to_next_field(source, from, n)

    (from, to) = (source.field_after(from), @field_after(to))
  }

  prove every at in 0..count {
    @is_same_term(@key_at(keys, at), source, source.key_at(source_keys, at))
  } by {
    copies_all(self, @key_at(keys, at), source, source.key_at(source_keys, at))
  }
}

pub fn Layout.repacked(self, source: Layout, source_keys: [u64]) -> List<u64> {
  var keys = List.filled(source_keys.size / source.words * @words, u64(0))
  @repack(source, source_keys, edit keys)
  keys
}

inline fn Layout.copy_field(
  self,
  source: Layout,
  source_keys: [u64],
  from: Field,
  edit keys: [u64],
  to: Field,
  count: Size,
) {
  require count * @words <= keys.size, count * source.words <= source_keys.size
  require from.word < source.words, to.word < @words
  claim every at in 0..count {
    @key_at(keys, at) == with_field(@key_at(old keys, at), to, source.key_at(source_keys, at), from)
  }

  unit = to.unit()
  for at in 0..count {
    invariant every other in 0..count {
      @key_at(keys, other)
        == if other < at {
          with_field(@key_at(old keys, other), to, source.key_at(source_keys, other), from)
        } else {
          @key_at(old keys, other)
        }
    }

    spec before = keys
    bits = from.of(source_keys[at * source.words + from.word]) * unit
    keys[at * @words + to.word] |= bits
    proof changes_one_key(self, before, at, to.word, before[at * @words + to.word] | bits)
  }
}

// Returns one of the keys in a list, or no words if there's no such key.
pub spec fn Layout.key_at(self, keys: [u64], at: Int) -> [u64] {
  if 0 <= at and (at + 1) * @words <= keys.size { keys[at * @words..(at + 1) * @words] } else { [] }
}

// A key has the exponents of one in another layout, if its fields can hold their sum.
pub spec fn Layout.is_same_term(self, key: [u64], source: Layout, source_key: [u64]) -> Bool {
  every exponents: List<Int> {
    if source.encodes(source_key, exponents) and exponents.sum() <= @format.capacity() {
      @encodes(key, exponents)
    }
  }
}

// This is why two layouts can be compared by their numbers of words.
pub proof fn more_words_are_wider(a: Layout, b: Layout) {
  require a.variables == b.variables
  claim if a.words >= b.words { a.format.capacity() >= b.format.capacity() }
  claim if a.words == b.words { a.format == b.format }
}
