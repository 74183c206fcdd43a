import packed_poly { Ring }
import ./samples { Sampler }

test "sums, differences and multiples agree with the model" (seed: Int, factor: Int) {
  var sampler = Sampler.new(seed)
  (a, b) = (sampler.next(20), sampler.next(20))
  expect a.model.matches(a.polynomial)
  expect a.model.add(b.model).matches(a.polynomial.add(b.polynomial))
  expect a.model.add(b.model.scale(-1)).matches(a.polynomial.subtract(b.polynomial))
  expect a.model.scale(factor).matches(a.polynomial.scale(factor))
  expect a.polynomial.add(b.polynomial).subtract(b.polynomial) == a.polynomial
}

test "a sum whose high terms cancel equals one that never had them" {
  ring = Ring.new(7, ["x", "y"])
  high = ring.parse("x^5000000000 + y")
  expect ring.parse("x + 1").add(high).subtract(high) == ring.parse("x + 1")
  expect high.subtract(high) == ring.constant(0) and high.scale(7) == ring.constant(0)
}

test "polynomials of different rings can't be added" {
  x = Ring.new(7, ["x", "y"]).variable("x")
  other = each(Ring.new(11, ["x", "y"]), Ring.new(7, ["y", "x"]), Ring.new(7, ["x"])).variable("x")
  expect x.add(other) fails :different_rings
  expect x.subtract(other) fails :different_rings
}
