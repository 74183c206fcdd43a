// With so few values, keys are often equal, or differ only in their last word.
type Word = u64 where it < 12

test "each key comes out once, in order, with its sum" (terms: List<(Word, Word, u8)>) {
  var pending = Pending<0>.new(Layout.new(3, 1 << 20)), sums = Map<List<u64>, u64>()
  for (first, last, value) in terms {
    key: List<u64> = [first, last]
    pending.add_each(1, (_, at) => key[at], _ => value, 257)
    sums.get_or_insert(key, 0) += value
  }

  for key in reverse sums.keys().sorted() {
    expect pending.top() == key
    expect pending.pop() == (sums.get(key) else 0) % 257
  }

  expect pending.is_empty()
}
