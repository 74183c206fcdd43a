import random { Rng }

fn Shape.slot_of(self, key: [u64]) -> Int { @slots_of<0>(key)[0] }

fn Shape.block_of(self, key: [u64]) -> List<Int> {
  List.filled_by(key.size, word => Int(key[word]) - @offset<0>(@slot_of(key), word))
}

// The product's degree nearly fills its field, and there may be more axes than would be quickest.
fn check_two_terms(edit rng: Rng) {
  variables = rng.between(2, 40)
  var used = List.filled_by(variables, at => at)
  rng.shuffle(edit used)
  used = used.first_items(rng.between(2, 5)).sorted()

  twos = if rng.chance(0.5) { rng.below(3) } else { rng.below(58) }
  var a = List.filled(variables, 0), b = List.filled(variables, 0)
  for variable in used {
    (a[variable], b[variable]) = (rng.below(5) << twos, rng.below(5) << twos)
  }

  layout = Layout.new(variables, max(a.sum() + b.sum(), 1 << twos))
  count = rng.between(1, used.size - 1)
  var axes = List<Axis>()
  for variable in reverse used[..used.size - 1].last_items(count) {
    highest = min(u64(a[variable] + b[variable] + (rng.below(3) << twos)), layout.format.capacity())
    axes.push(Axis.new(layout.field(variable), highest, u64(1) << twos))
  }

  shape = Shape.new(layout, axes, layout.field(used[used.size - 1]))
  (left, right) = (layout.packed(a), layout.packed(b))
  product = layout.packed(List.filled_by(variables, at => a[at] + b[at]))
  expect shape.slot_of(product) == shape.slot_of(left) + shape.slot_of(right)
  expect shape.slot_of(product) < shape.slots
  for word, value in shape.block_of(product) {
    expect value == shape.block_of(left)[word] + shape.block_of(right)[word]
  }

  agree = a.sum() == b.sum() and used[..used.size - 1 - count].all(at => a[at] == b[at])
  expect shape.share_a_block(left, right) == agree
  expect (shape.block_of(left) == shape.block_of(right)) == agree
  if agree {
    expect (shape.slot_of(left) < shape.slot_of(right)) == (left < right)
  }
}

test "a product's slot and block are the sums of its factors', in any shape" (seed: Int) {
  var rng = random.new(seed)
  for _ in 0..30 { check_two_terms(edit rng) }
}
