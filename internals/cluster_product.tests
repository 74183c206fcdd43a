// The clusters are chosen here, so that short factors have some, and the cost has no say.

import ../tests/model { Model }
import ../tests/packing { packed }
import ../tests/samples { Sampler }

fn clustered(terms: Terms, shortest: Size) -> Clustered {
  all = clusters_of(terms, terms.size) else panic("every cluster has a term")
  Clustered.new(terms, all.filter(cluster => cluster.size >= shortest))
}

test "a product of clusters and strays agrees with the model, and so does a difference" (
  seed: Int,
) {
  var sampler = Sampler.crowded(seed)
  (variables, prime) = (sampler.ring.variables().size, u64(sampler.ring.prime()))
  (reach, shortest) = each((40, 1), (1000, 2), (1 << 36, 2))
  a = sampler.scattered(reach)

  // With some signs changed, the products of different clusters cancel each other.
  b = if seed % 2 == 0 {
    sampler.scattered(reach)
  } else {
    a.add(Model.of(a.prime, a.terms().first_items(15)).scale(-2))
  }

  if a.is_zero() or b.is_zero() { return }

  (rows, columns, model) = (packed(a, variables), packed(b, variables), a.multiply(b))
  factors = [clustered(rows, shortest), clustered(columns, shortest)]
  product = Product.new(factors, prime) else return
  expected = packed(model, variables)
  target = Target { layout: expected.layout, prime }
  expect product.work_out(target) == expected

  minuend = packed(model.add(a), variables).into_layout(target.layout)
  expect product.work_out(Target { ..target, minuend }).narrowed() == rows
}
