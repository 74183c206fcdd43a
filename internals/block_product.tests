// The shape is chosen here, so each is tested whatever `best_plan` would make of its cost.

import /test/support/moduli { largest_prime }
import ../tests/packing { packed }
import ../tests/samples { Sampler }
import ./term_product

// `used` lists the variables that the terms have.
fn with_axes(count: Size, used: [Int], pairs: [Pair], target: Target) -> Terms {
  (layout, sheets) = (target.layout, sheets_of(pairs))
  surveys = survey_factors(pairs, layout)
  fields = used.reversed().map(variable => layout.field(variable)) + [layout.degree_field()]
  axes = fields[1..count + 1].map(field => axis_of(field, surveys))
  sum_in_shape(pairs, sheets, Shape.new(layout, axes, fields[0]), target)
}

test "products are right by terms and in every shape of block, alone, summed or subtracted" {
  steps: List<Int> = each([2], [1, 1, 1], [1 << 20, 0, 2, 1], [1 << 50, 4, 0, 3, 1, 0])
  prime = each(3, 65_521, largest_prime)
  var sampler = Sampler.with_steps(prime, steps)
  (a, b) = (sampler.crowd(each(30, 450)).model, sampler.crowd(500).model)
  (rows, columns, model) = (packed(a, steps.size), packed(b, steps.size), a.multiply(b))
  (expected, doubled) = (packed(model, steps.size), packed(model.scale(2), steps.size))
  minuend = packed(model.add(a), steps.size)
  target = Target { layout: expected.layout, prime: u64(prime) }
  difference = Target { ..target, minuend }
  expect term_product.product(rows, columns, target) == expected
  expect term_product.product(rows, columns, difference).narrowed() == rows

  (pair, swapped) = (Pair { rows, columns }, Pair { rows: columns, columns: rows })
  used = List.filled_by(steps.size, at => at).filter(at => steps[at] > 0)
  for count in 1..=max(1, used.size - 1) {
    expect with_axes(count, used, [pair], target) == expected
    expect with_axes(count, used, [pair, swapped], target) == doubled
    expect with_axes(count, used, [pair], difference).narrowed() == rows
  }
}
