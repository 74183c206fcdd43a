// A run of a polynomial's terms, from the largest key to the smallest.

import ./layout { Layout }
import ./modular { Modulus }

// A shorter page isn't worth the time that it takes to narrow its coefficients.
const shortest_narrow_page = 128

// A loop over a page's keys asks for the word this far ahead, since memory is slow to answer.
pub const read_ahead = 256

// The coefficients are all in one of the two lists, and the other is empty.
pub type Page {
  pub readonly keys: List<u64>,
  pub readonly wide: List<u64>,
  pub readonly narrow: List<u16>,
} where wide.is_empty() != narrow.is_empty()

// Every term of every result comes through here or `of_narrow`, so this is where a zero, a repeated
// term or an overflowed field would be stopped.
pub fn Page.new(
  layout: Layout,
  prime: Modulus,
  take keys: List<u64>,
  take coefficients: List<u64>,
) -> Page {
  require not coefficients.is_empty(), keys.size == coefficients.size * layout.words
  claim result.keys == old keys and are_sound(layout, result.keys)
  claim every value in result.wide { 0 < value < prime }
  claim every value in result.narrow { 0 < value < prime }

  check_keys(layout, keys)
  if not are_nonzero_residues(coefficients, prime) { panic("a term is zero, or isn't reduced") }
  if is_narrow(prime) and coefficients.size >= shortest_narrow_page {
    Page { keys, wide: [], narrow: narrowed(coefficients) }
  } else {
    Page { keys, wide: coefficients, narrow: [] }
  }
}

// This is `new` for coefficients that have already been narrowed.
pub fn Page.of_narrow(
  layout: Layout,
  prime: Modulus,
  take keys: List<u64>,
  take narrow: List<u16>,
) -> Page {
  require not narrow.is_empty(), keys.size == narrow.size * layout.words
  claim result.keys == old keys and are_sound(layout, result.keys)
  claim result.wide.is_empty() and every value in result.narrow { 0 < value < prime }

  check_keys(layout, keys)
  if not are_narrow_residues(narrow, prime) { panic("a term is zero, or isn't reduced") }
  Page { keys, wide: [], narrow }
}

// Whether every residue fits in a u16.
pub inline fn is_narrow(prime: Modulus) -> Bool { prime <= 1 << 16 }

simd fn narrowed(coefficients: [u64]) -> List<u16> { coefficients.map(value => u16(value)) }

simd fn are_nonzero_residues(coefficients: [u64], prime: Modulus) -> Bool {
  claim result == every value in coefficients { 0 < value < prime }

  var faults: u64 = 0
  for value in coefficients { faults |= u64((value == 0) | (value >= prime)) }

  faults == 0
}

simd fn are_narrow_residues(coefficients: [u16], prime: Modulus) -> Bool {
  claim result == every value in coefficients { 0 < value < prime }

  largest = u16(min(prime - 1, 0xffff))
  var faults: u16 = 0
  for value in coefficients { faults |= u16((value == 0) | (value > largest)) }

  faults == 0
}

// No key has a guard set, and each is below the one before it.
spec fn are_sound(layout: Layout, keys: [u64]) -> Bool {
  (every word in keys { layout.format.has_clear_guards(word) })
    and every term in 1..keys.size / layout.words {
      falls_at(keys, term * layout.words, layout.words)
    }
}

// The key that ends at this word is greater than the one that starts there.
spec fn falls_at(keys: [u64], at: Int, words: Int) -> Bool {
  0 < words <= at <= keys.size - words and exceeds(keys[at - words..at], keys[at..at + words])
}

// This is what `is_greater` tests.
pub spec fn exceeds(a: [u64], b: [u64]) -> Bool {
  any at in 0..min(a.size, b.size) {
    a[at] > b[at] and every before in 0..at { a[before] == b[before] }
  }
}

simd fn check_keys(layout: Layout, keys: [u64]) {
  claim are_sound(layout, keys)

  var bits: u64 = 0, faults: u64 = 0
  for at, word in keys {
    invariant if layout.format.has_clear_guards(bits) {
      every earlier in keys[..at] { layout.format.has_clear_guards(earlier) }
    }

    bits |= word
  }

  words = layout.words
  if words == 1 {
    for at in 1..keys.size {
      invariant faults != 0 or every term in 1..at { falls_at(keys, term, 1) }

      faults |= u64(keys[at - 1] <= keys[at])
    }
  } else if words == 2 {
    for at in 2..keys.size - 1 by 2 {
      invariant faults != 0 or every term in 1..at / 2 { falls_at(keys, 2 * term, 2) }

      faults |= u64(
        (keys[at - 2] < keys[at]) | ((keys[at - 2] == keys[at]) & (keys[at - 1] <= keys[at + 1]))
      )
    }
  } else {
    for term in 1..keys.size / words {
      invariant faults != 0 or every done in 1..term { falls_at(keys, done * words, words) }

      at = term * words
      if keys[at - words] > keys[at] { continue }
      faults |= u64(not is_greater(keys[at - words..at], keys[at..at + words]))
    }
  }

  if faults != 0 { panic("a term is repeated or out of order") }
  if not layout.format.has_clear_guards(bits) { panic("an exponent has overflowed its field") }
}

// Compares two keys of the same layout, as integers.
pub inline fn is_greater(a: [u64], b: [u64]) -> Bool {
  claim result == exceeds(a, b)

  for at, word in a {
    if word != b[at] { return word > b[at] }
  }

  false
}

pub inline fn Page.size(self) -> Int { @wide.size + @narrow.size }

pub inline fn Page.coefficient(self, at: Int) -> u64 { @wide.get(at) else u64(@narrow[at]) }

// Starts to fetch the first few of a range of terms into the cache.
pub inline fn Page.prefetch(self, start: Int, end: Int) {
  for at in start..min(end, start + 64) by 8 {
    @keys.prefetch(at)
    if @narrow.is_empty() { @wide.prefetch(at) } else { @narrow.prefetch(at) }
  }
}

pub simd fn Page.copy_coefficients(self, start: Int, end: Int, edit to: List<u64>) {
  if @narrow.is_empty() { return to.extend(@wide[start..end]) }
  to.reserve(end - start)
  for value in @narrow[start..end] { to.push(value) }
}

pub fn Page.repack(edit self, source: Layout, layout: Layout) {
  claim are_sound(layout, @keys)

  var keys = List.filled(@size() * layout.words, u64(0))
  layout.repack(source, @keys, edit keys)
  check_keys(layout, keys)
  @keys = keys
}
