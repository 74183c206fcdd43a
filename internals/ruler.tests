import ../tests/packing { packed }
import ../tests/samples { Sampler }

test "positions add as keys do, keep their order and give them back" (seed: Int) {
  var sampler = if seed % 2 == 0 { Sampler.new(seed) } else { Sampler.crowded(seed) }
  variables = sampler.ring.variables().size
  (a, b) = (packed(sampler.next(8).model, variables), packed(sampler.next(8).model, variables))
  ruler = Ruler.new(Bounds.of(a).times(Bounds.of(b))) else return
  layout = Layout.new(variables, a.degree() + b.degree())

  var cells = List<(List<u64>, Int)>(), key = layout.constant_key()
  for row in 0..a.size {
    for column in 0..b.size {
      position =
        ruler.gauge(a.layout).position(a.key(row)) + ruler.gauge(b.layout).position(b.key(column))
      ruler.write_key(position, ruler.gauge(layout), layout, edit key)
      (left, right) = (a.key_in(layout, row), b.key_in(layout, column))
      expect key == List.filled_by(layout.words, at => left[at] + right[at])
      expect ruler.gauge(layout).position(key) == position
      cells.push((key, position))
    }
  }

  expect cells.sorted().map(cell => cell.1).is_sorted()
}

test "the positions that are counted below a key are just those whose products are below it" (
  seed: Int,
) {
  var sampler = if seed % 2 == 0 { Sampler.new(seed) } else { Sampler.crowded(seed) }
  variables = sampler.ring.variables().size
  (terms, edges) = (packed(sampler.next(12).model, variables), sampler.sum_of(12, 4).model.terms())
  ruler = Ruler.new(Bounds.of(terms)) else return
  corner = sampler.sum_of(1, 1).model.terms().first()?.exponents else List.filled(variables, 0)
  for edge in edges {
    layout = Layout.new(variables, edge.exponents.sum())
    count = ruler.count_below(layout.packed(edge.exponents), corner, layout)
    for at in 0..terms.size {
      own = terms.layout.exponents(terms.key(at))
      product = List.filled_by(variables, variable => own[variable] + corner[variable])
      expect (ruler.gauge(terms.layout).position(terms.key(at)) < count)
        == ((product.sum(), product) < (edge.exponents.sum(), edge.exponents))
    }
  }
}

// Returns how many positions each degree has.
fn per_degree(degree: Degree, highest: [Int], step: Int) -> Int? {
  Ruler.new(Bounds { degree, highest, step })?.degree_stride
}

test per_degree {
  1000, [0, 1000, 0], 1                                  => 1
  1000, [998, 2], 1                                      => 3
  1000, [2, 998], 1                                      => 3
  9000, [3000, 3000, 3000], 1000                         => 16
  Int.max_value(), [Int.max_value()], 1                  => none
  Int.max_value(), [Int.max_value(), Int.max_value()], 1 => none
}
