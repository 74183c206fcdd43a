// The method is called by name here, so it's tested on factors that are short enough for the model.

import ../tests/packing { packed }
import ../tests/samples { Sampler }

test "a product agrees with the model, and so does a difference" (seed: Int) {
  var sampler = if seed % 2 == 0 { Sampler.new(seed) } else { Sampler.crowded(seed) }
  (a, b) = (sampler.sum_of(each(2, 9, 60), 9).model, sampler.sum_of(700, 9).model)
  if a.coefficients.is_empty() or b.coefficients.is_empty() { return }

  (variables, prime) = (sampler.ring.variables().size, u64(a.prime))
  (rows, columns, model) = (packed(a, variables), packed(b, variables), a.multiply(b))
  expected = packed(model, variables)
  target = Target { layout: expected.layout, prime }
  expect product(rows, columns, target) == expected

  minuend = packed(model.add(a), variables).into_layout(target.layout)
  expect product(rows, columns, Target { ..target, minuend }).narrowed() == rows
}
