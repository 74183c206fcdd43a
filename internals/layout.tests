// Shifting by a generated amount reaches exponents of every width.
type Scale = Int where 0 <= it <= 48
type Exponents = List<u8> where it.size <= 100

test "fields widen just when a degree no longer fits" {
  expect Layout.new(3, 32_767) == Layout { variables: 3, words: 1, format: :bits_16 }
  expect Layout.new(3, 32_768) == Layout { variables: 3, words: 2, format: :bits_32 }
  expect Layout.new(3, 1 << 31) == Layout { variables: 3, words: 4, format: :bits_64 }
  expect Layout.new(0, Int.max_value()) == Layout { variables: 0, words: 1, format: :bits_64 }
}

test "a higher degree either keeps the layout or adds words" {
  for variables in 0..200 {
    for bits in 0..63 {
      (before, after) = (Layout.new(variables, (1 << bits) - 1), Layout.new(variables, 1 << bits))
      expect before == after or before.words < after.words
    }
  }
}

test "the degree is the top field, and the first variable is next" {
  expect Layout.new(3, 6).packed([3, 2, 1]) == [0x0006_0003_0002_0001]
}

test "exponents survive packing, widening and narrowing" (
  small: Exponents,
  shift: Scale,
  other: Degree,
) {
  exponents = small.map(exponent => Int(exponent) << shift)
  narrow = Layout.new(exponents.size, exponents.sum())
  wide = Layout.new(exponents.size, max(exponents.sum(), other))
  key = narrow.packed(exponents)
  expect narrow.exponents(key) == exponents and narrow.degree(key) == exponents.sum()

  var widened = wide.constant_key(), narrowed = narrow.constant_key()
  wide.repack(narrow, key, edit widened)
  narrow.repack(wide, widened, edit narrowed)
  expect widened == wide.packed(exponents) and narrowed == key
}

test "the order of keys is graded lexicographic" (small: Exponents, shift: Scale, turn: u8) {
  // Rotating the exponents keeps their degree, so that the other fields have to decide.
  a = small.map(exponent => Int(exponent) << shift)
  divisor = each(1, 2)
  b = List.filled_by(a.size, at => a[(at + turn) % a.size] / divisor)
  layout = Layout.new(a.size, a.sum())
  expect (layout.packed(a) < layout.packed(b)) == ((a.sum(), a) < (b.sum(), b))
  expect (layout.packed(b) < layout.packed(a)) == ((b.sum(), b) < (a.sum(), a))
}
