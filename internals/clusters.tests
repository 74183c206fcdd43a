import packed_poly { Ring }
import ../tests/model { Model }
import ../tests/packing { packed }
import ../tests/samples { Sampler }

test "each term is in just one cluster, and is that cluster's corner times one within its bounds" (
  seed: Int,
) {
  var sampler = if seed % 2 == 0 { Sampler.new(seed) } else { Sampler.crowded(seed) }
  model = sampler.sum_of(40, 3).model.multiply(sampler.sum_of(3, each(3, 60)).model)
  terms = packed(model.add(sampler.sum_of(3, 60).model), sampler.ring.variables().size)
  clusters = clusters_of(terms, terms.size) else panic("every cluster has a term")
  for at in 0..terms.size {
    [cluster] = clusters.filter(other => other.has(terms.key(at))) else panic("it's in one")
    (corner, bounds) = (cluster.corner(), cluster.bounds(terms))
    expect cluster.start <= at < cluster.end
    expect terms.layout.degree(terms.key(at)) <= corner.sum() + bounds.degree
    for variable, exponent in terms.layout.exponents(terms.key(at)) {
      rise = exponent - corner[variable]
      expect 0 <= rise <= bounds.highest[variable] and rise % max(bounds.step, 1) == 0
    }
  }

  for cluster in clusters {
    expect cluster.lowered(terms, cluster.corner(), u64(model.prime)).size == cluster.size
  }
}

// The polynomial is (x + y + 1)^60 times one text, plus another.
fn sizes(factor: Str, strays: Str) -> Text {
  ring = Ring.new(101, ["x", "y", "z"])
  f = ring.parse("x + y + 1").power(60).multiply(ring.parse(factor)).add(ring.parse(strays))
  clusters = clusters_of(packed(Model.of(101, f.terms()), 3), 4) else return "too many"
  "{clusters.map(cluster => cluster.size)}"
}

test sizes {
  "1", "x^62"                          => "[1892]"
  "1", "x^101 + y^101"                 => "[1, 1, 1891]"
  "1", "z"                             => "[1891, 1]"
  "x^1000*y^1000", "x^2005 + 1"        => "[1891, 1, 1]"
  "x^1000 + y^1000", "0"               => "[1891, 1891]"
  "1", "x^100 + x^200 + x^300 + x^400" => "too many"
}
