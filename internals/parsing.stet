// Reads a polynomial from text, such as "3*x^2*y - z + 1".

import parallel
import scan
import ./addition { Total }
import ./layout { Shift }
import ./modular { Modulus }
import ./names { Names, is_in_name }
import ./pile { Pile }
import ./terms { Terms }
import ./word { hash }

// A core reads about this many bytes at a time.
const part_bytes = 1 << 18

const digits = ascii_set("0123456789")
const degree_too_large = "a term's total degree can't be over 2^63 - 1"

// Only the first mistake in the text has its line and column counted.
type Mistake { offset: Size, message: Text }

pub fn read(text: Str, names: Names, prime: Modulus) -> Terms fails scan.ParseError {
  read_in_parts(text, names, prime, part_bytes)
}

fn read_in_parts(text: Str, names: Names, prime: Modulus, size: Size) -> Terms
    fails scan.ParseError {
  Parser { text, names, prime }.sum_of_parts(size) catch Mistake { offset, message } {
    fail scan.new(text).error_at(offset, message)
  }
}

type Parser { text: Str, names: read Names, prime: Modulus }

fn Parser.sum_of_parts(self, size: Size) -> Terms {
  require size > 0

  if @text.size <= size { return @sum(0, @text.size) }

  var cuts: List<Int> = [0], cut = 0
  while cut < @text.size {
    cut = @next_cut(cut + size)
    cuts.push(cut)
  }

  parts = parallel.filled_by(cuts.size - 1, at => @sum(cuts[at], cuts[at + 1]))
  var total = Total.new(parts[0].layout, @prime)
  for part in take parts { total.add(part) }
  total.finish()
}

// Returns the offset of a later sign that follows a name or a number, and so begins a term, or else
// the end of the text.
fn Parser.next_cut(self, from: Int) -> Int {
  claim min(from, @text.size) <= result <= @text.size

  var is_after_factor = false
  for at in from..@text.size {
    byte = @text[at]
    if is_after_factor and byte is '+' | '-' { return at }
    if not byte.is_space() { is_after_factor = is_in_name(byte) }
  }

  @text.size
}

// Reads the terms from one cut to another.
simd fn Parser.sum(self, start: Int, end: Int) -> Terms {
  var pile = Pile.new(@names.in_order.size), at = @skip_space(start)
  var key = pile.layout.constant_key(), memo = Memo.new(end - start)
  if start > 0 and @byte(at) == '+' { at = @skip_space(at + 1) }

  // A minus sign belongs to the term after it, so "x - y" and "x + -y" are read alike.
  var is_negative = false
  loop {
    decreases @text.size - at

    if @byte(at) == '-' and not is_negative { (is_negative, at) = (true, @skip_space(at + 1)) }

    var coefficient: u64 = 1, degree = 0
    loop {
      decreases @text.size - at

      if @byte(at).is_digit() {
        (number, after) = @residue(at)
        coefficient = if coefficient == 1 {
          number
        } else {
          modular.multiply(coefficient, number, @prime)
        }

        at = @skip_space(after)
      } else if @recall(at, memo) is some((power, after)) and degree <= power.room {
        key[power.word] += power.increase
        (degree, at) = (degree + power.exponent, after)
      } else {
        (degree, at) = @read_new_power(at, degree, edit coefficient, edit key, edit pile, edit memo)
      }

      if @byte(at) != '*' { break }
      at = @skip_space(at + 1)
    }

    key[0] += u64(degree) * pile.layout.degree_field().unit()
    pile.move_in(edit key, [coefficient, modular.negate(coefficient, @prime)][Int(is_negative)])
    if at >= end { return pile.combined(@prime) }

    is_negative = @byte(at) == '-'
    if @byte(at) != "+-".bytes[Int(is_negative)] {
      fail Mistake { offset: at, message: "expected +, - or *" }
    }

    at = @skip_space(at + 1)
  }
}

// A long text spells the same few powers over and over. So each that has under eight bytes is
// remembered, by a hash of those bytes.
type Memo { powers: List<Power>, shift: Shift }

// `increase` is what it adds to one word of a key, and `room` is the highest degree that it can be
// added to with no widening. No spelling has all eight of its bytes set.
type Power {
  spelling: u64 = u64.max_value(),
  increase: u64 = 0,
  room: Int = 0,
  word: u32 = 0,
  exponent: u32 = 0,
}

fn Memo.new(text_size: Int) -> Memo {
  bits = u64(text_size / 32).bit_width().clamp(1, 11)
  Memo { powers: List.filled(1 << bits, Power {}), shift: 64 - bits }
}

inline fn Memo.slot(self, spelling: u64) -> Int { Int(hash(1, _ => spelling) >> @shift) }

// Returns the bytes before the next that's below '0', as spaces, signs and * are, and their count.
inline fn Parser.spelling(self, start: Int) -> (u64, Int)? {
  bytes = try @text.bytes.le64(start)
  stops = (bytes -% 0x3030_3030_3030_3030) & ~bytes & 0x8080_8080_8080_8080
  if stops == 0 { return none }
  size = stops.trailing_zeros() / 8
  (bytes & ((stops ^ (stops - 1)) >> 8), size)
}

// Returns the power that's spelled here, if it's remembered, and the next token's offset.
inline fn Parser.recall(self, start: Int, memo: Memo) -> (Power, Int)? {
  (spelling, size) = try @spelling(start)
  (power, after) = (memo.powers[memo.slot(spelling)], @skip_space(start + size))
  if power.spelling == spelling and @byte(after) != '^' { (power, after) } else { none }
}

// Multiplies a key of some degree by the next power. Returns its new degree and the next offset.
//
// The pile isn't widened for a term that turns out to be zero. The rest of that term is skipped.
fn Parser.read_new_power(
  self,
  start: Int,
  degree: Int,
  edit coefficient: u64,
  edit key: List<u64>,
  edit pile: Pile,
  edit memo: Memo,
) -> (Int, Int) {
  claim if succeeds { result.1 >= start }
  claim if succeeds { result.0 <= pile.layout.format.capacity() }

  (variable, exponent, after) = @power(start)
  total = raised_degree(degree, exponent, start)
  if total > pile.layout.format.capacity() {
    (has_zero, end) = @look_ahead(after, total)
    if has_zero { coefficient = 0 }
    if coefficient == 0 { return (0, end) }

    pile.widen(total, edit key)
    memo.powers.fill(Power {})
  }

  field = pile.layout.field(variable)
  increase = u64(exponent) * field.unit()
  key[field.word] += increase
  if @spelling(start) is some((spelling, size)) and @skip_space(start + size) == after {
    room = Int(field.mask) - exponent
    memo.powers[memo.slot(spelling)] = Power {
      spelling,
      increase,
      room,
      word: u32(field.word),
      exponent: u32(exponent),
    }
  }

  (total, after)
}

// Checks the rest of a term that has some degree so far. Returns whether any of its numbers is zero
// modulo the prime, and the next token's offset.
fn Parser.look_ahead(self, start: Int, degree: Int) -> (Bool, Int) {
  claim if succeeds { result.1 >= start }

  var has_zero = false, total = degree, at = start
  while @byte(at) == '*' {
    decreases @text.size - at

    at = @skip_space(at + 1)
    if @byte(at).is_digit() {
      (number, after) = @residue(at)
      (has_zero, at) = (has_zero or number == 0, @skip_space(after))
    } else {
      (_, exponent, after) = @power(at)
      (total, at) = (raised_degree(total, exponent, at), after)
    }
  }

  (has_zero, at)
}

fn raised_degree(degree: Int, exponent: Int, offset: Size) -> Int {
  degree.checked_add(exponent) else fail Mistake { offset, message: degree_too_large }
}

// Past the end there's a 0, which begins no token.
inline fn Parser.byte(self, at: Int) -> u8 { @text.bytes.get(at) else 0 }

inline fn Parser.skip_space(self, start: Int) -> Int {
  claim result >= start

  var at = start
  while @byte(at) <= ' ' and @byte(at).is_space() {
    decreases @text.size - at

    at += 1
  }

  at
}

// Reads "x" or "x^2". Returns the variable's position, its exponent and the next token's offset.
fn Parser.power(self, start: Int) -> (Size, Int, Int) {
  claim if succeeds { result.2 >= start }

  var end = start
  while @text.bytes.get(end) is some(byte) and is_in_name(byte) { end += 1 }
  if start == end {
    fail Mistake { offset: start, message: "expected a number or a variable" }
  }

  name = @text[start..end]
  variable = @names.position(name)
    else fail Mistake { offset: start, message: "the ring has no variable named {name}" }
  caret = @skip_space(end)
  if @byte(caret) != '^' { return (variable, 1, caret) }

  first = @skip_space(caret + 1)
  after = @text.bytes.skip(first, digits)
  if after == first {
    fail Mistake { offset: first, message: "expected an exponent of 0 or more" }
  }

  exponent = @text[first..after].to_int()
    else fail Mistake { offset: start, message: degree_too_large }
  (variable, exponent, @skip_space(after))
}

// Reads a number of any length, and returns its residue and the offset after it.
inline fn Parser.residue(self, start: Int) -> (u64, Int) {
  var value: u64 = 0, at = start
  loop {
    (number, count) = leading_digits(@text.bytes.le64(at) else @text.bytes[at..].load_le64_padded())
    total = i128(value) * powers_of_ten[count] + number
    value = if total < @prime { u64(total) } else { modular.reduce(total, @prime) }
    at += count
    if count < 8 { return (value, at) }
  }
}

const powers_of_ten: List<u32> = List.filled_by(9, n => u32(10.pow(n)))

// Returns the value and the count of the digits that some bytes begin with. Each step joins
// neighboring groups of digits, and what it pushes off the top isn't needed.
inline fn leading_digits(bytes: u64) -> (u64, Int) {
  values = bytes ^ 0x3030_3030_3030_3030
  count =
    (((values +% 0x7676_7676_7676_7676) | values) & 0x8080_8080_8080_8080).trailing_zeros() / 8
  if count == 0 { return (0, 0) }

  pairs = (((values <<% (64 - 8 * count)) *% 0x0a01) >> 8) & 0x00ff_00ff_00ff_00ff
  fours = ((pairs *% 0x0064_0001) >> 16) & 0x0000_ffff_0000_ffff
  ((fours *% 0x0000_2710_0000_0001) >> 32, count)
}
