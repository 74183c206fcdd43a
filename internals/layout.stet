// Where a term's exponents go in its key.
//
// A key is one integer, stored as words with the most significant first. Its top field is the total
// degree, and the exponents follow in the order of their variables. So the larger of two keys is
// the one that comes first in graded lexicographic order. No field crosses from one word to the
// next, which lets each word be added or subtracted by itself.

import masks
import ./word { Format }

pub type Degree = Int where it >= 0

pub type Layout {
  pub readonly variables: Size,
  pub readonly words: Size,
  pub readonly format: Format,
} where words >= 1

pub Layout is Equal

// Returns the layout for terms up to a total degree, which no single exponent can exceed. It has as
// few words as it can, and then fields that are as wide as those allow. So two layouts for the same
// variables only differ if they have different numbers of words.
pub fn Layout.new(variables: Size, degree: Degree) -> Layout {
  claim result.variables == variables
  claim result.format.capacity() >= degree
  claim result.words * result.format.count > variables

  narrowest = Format.all.first_where(format => format.capacity() >= degree)
    else panic("64 bits hold any degree")
  words = variables / narrowest.count + 1
  format = Format.all.last_where(format => words * format.count > variables)
    else panic("the narrowest format fits")
  Layout { variables, words, format }
}

// Returns the layout for the same variables and another degree, which is usually this one.
pub inline fn Layout.for_degree(self, degree: Degree) -> Layout {
  if @words == 1 and degree <= @format.capacity() { self } else { Layout.new(@variables, degree) }
}

// A hot loop is generic over `fixed`, the number of words in a key, which lets the compiler unroll
// every loop over them. If it's 0, that number is only known at run time.
pub inline fn Layout.words_as<fixed>(self) -> Size {
  if fixed > 0 { fixed } else { @words }
}

// Where the degree or an exponent is, for a loop that reads it from many keys.
pub data Field { word: Size, shift: Shift, mask: u64 }

pub type Shift = Int where 0 <= it < 64

pub inline fn Field.of(self, word: u64) -> u64 { (word >> @shift) & @mask }

// Returns a word that has 1 in this field.
pub inline fn Field.unit(self) -> u64 { u64(1) << @shift }

pub inline fn Layout.degree_field(self) -> Field {
  Field { word: 0, shift: (@format.count - 1) * @format.width, mask: @format.capacity() }
}

pub fn Layout.field(self, variable: Size) -> Field {
  (word, index) = @position(variable)
  Field { word, shift: index * @format.width, mask: @format.capacity() }
}

pub fn Layout.fields(self) -> List<Field> {
  List.filled_by(@variables, variable => @field(variable))
}

// Steps through a key's fields, without the division that `field` needs.
pub inline fn Layout.field_after(self, field: Field) -> Field {
  if field.shift > 0 { return Field { ..field, shift: field.shift - @format.width } }
  Field { ..@degree_field(), word: field.word + 1 }
}

pub fn Layout.degree(self, key: [u64]) -> Degree { Int(@format.field(key[0], @format.count - 1)) }

pub fn Layout.exponent(self, key: [u64], variable: Size) -> Degree {
  (word, index) = @position(variable)
  Int(@format.field(key[word], index))
}

pub fn Layout.exponents(self, key: [u64]) -> List<Int> {
  List.filled_by(@variables, variable => @exponent(key, variable))
}

// Returns the word that holds a variable's exponent, and its field in that word.
fn Layout.position(self, variable: Size) -> (Int, Int) {
  require variable < @variables

  ((variable + 1) / @format.count, @format.count - 1 - (variable + 1) % @format.count)
}

// Returns how many fields two different keys agree on before the first where they don't.
pub inline fn Layout.first_difference(self, a: [u64], b: [u64]) -> Int {
  var word = 0
  while a[word] == b[word] { word += 1 }
  bit = (a[word] ^ b[word]).bit_width() - 1
  (word + 1) * @format.count - 1 - Int(u32(bit) / u32(@format.width))
}

// Whether the term `a` divides the term `b`.
pub inline fn Layout.divides(self, a: [u64], b: [u64]) -> Bool {
  every word in 0..b.size { @format.divides(a[word], b[word]) }
}

// Passes `visit` the position of each of some keys whose every word `passes` with the same word of
// `key`. The keys are tested a batch at a time, with no branch, since a match is hard to predict.
// `fixed` has to be 1 for keys of one word.
pub inline fn Layout.each_match<fixed>(
  self,
  keys: [u64],
  key: [u64],
  passes: fn(u64, u64) -> Bool,
  visit: fn(Int),
) {
  (words, first) = (@words_as<fixed>(), key[0])
  count = keys.size / words
  for start in 0..count by 32 {
    var found: u64 = 0
    if fixed == 1 and start + 32 <= keys.size {
      found = masks.bitmask_x32(lane => passes(keys[start + lane], first))
    } else {
      for at in reverse start..min(count, start + 32) {
        other = keys.chunk(at, words)
        found = 2 * found + u64(passes(other[0], first) & (fixed == 1 or passes(other[1], key[1])))
      }
    }

    while found != 0 {
      at = start + masks.first_set_bit(found)
      found = masks.clear_first_set_bit(found)
      if every word in 2..words { passes(keys[at * words + word], key[word]) } { visit(at) }
    }
  }
}

// Returns the key of a constant term, which also serves as scratch space.
pub fn Layout.constant_key(self) -> List<u64> { List.filled(@words, u64(0)) }

// Returns the key of one variable by itself.
pub fn Layout.key_of(self, variable: Size) -> List<u64> {
  var key = @constant_key()
  key[0] = @degree_field().unit()
  key[@field(variable).word] |= @field(variable).unit()
  key
}

pub fn Layout.pack(self, exponents: [Int], edit key: [u64]) {
  require exponents.size == @variables

  key.fill(0)
  key[0] = @format.only(u64(exponents.sum()), @format.count - 1)
  for variable, exponent in exponents {
    (word, index) = @position(variable)
    key[word] |= @format.only(u64(exponent), index)
  }
}

// Writes some keys from another layout in this one, whose fields have to be wide enough for them.
pub fn Layout.repack(self, source: Layout, source_keys: [u64], edit keys: [u64]) {
  require source.variables == @variables

  if source.words == @words { return keys.copy_from(source_keys) }

  keys.fill(0)
  count = keys.size / @words
  var from = source.degree_field(), to = @degree_field()
  for _ in 0..=@variables {
    unit = to.unit()
    for at in 0..count {
      keys[at * @words + to.word] |= from.of(source_keys[at * source.words + from.word]) * unit
    }

    (from, to) = (source.field_after(from), @field_after(to))
  }
}
