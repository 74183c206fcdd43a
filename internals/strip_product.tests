// The strips are cut here, so that short factors have many of them.

import /test/support/moduli { largest_prime }
import ../tests/model { Model }
import ../tests/packing { packed }
import ../tests/samples { Sampler }
import ./ruler { Bounds }

// Returns false if the positions don't fit in an Int.
fn check_strips(a: Model, b: Model, variables: Size, bits: Shift) -> Bool {
  (rows, columns, model) = (packed(a, variables), packed(b, variables), a.multiply(b))
  ruler = Ruler.new(Bounds.of(rows).times(Bounds.of(columns))) else return false
  product = Product {
    rows: Strips.of(Source { terms: rows }, ruler, bits, rows.size)
      else panic("every strip has a term"),
    columns: Strips.of(Source { terms: columns }, ruler, bits, columns.size)
      else panic("every strip has a term"),
    ruler,
  }

  expected = packed(model, variables)
  target = Target { layout: expected.layout, prime: u64(a.prime) }
  expect product.work_out(target) == expected

  minuend = packed(model.add(a), variables).into_layout(target.layout)
  expect product.work_out(Target { ..target, minuend }).narrowed() == rows
  true
}

test "a product agrees with the model in strips of any width, and so does a difference" (
  seed: Int,
) {
  var sampler = if seed % 2 == 0 { Sampler.new(seed) } else { Sampler.crowded(seed) }
  (a, b) = (sampler.sum_of(30, 9).model, sampler.sum_of(60, 9).model)
  if a.coefficients.is_empty() or b.coefficients.is_empty() { return }
  _ = check_strips(a, b, sampler.ring.variables().size, each(0, 2, 7))
}

test "tiled strips agree with the model, with one, two and three limbs" {
  var sampler = Sampler.with_steps(each(65_521, 2_147_483_647, largest_prime), [1])
  (a, b) = (sampler.sum_of(3000, 500).model, sampler.sum_of(9000, 1500).model)
  expect check_strips(a, b, 1, 10)
}
