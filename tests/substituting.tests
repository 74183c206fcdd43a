import packed_poly { Ring }
import ./samples { Sampler }

test "values agree with the model" (seed: Int) {
  var sampler = Sampler.new(seed)
  (a, point) = (sampler.next(20), sampler.point())
  expect a.polynomial.evaluate(point) == a.model.evaluate(point)
}

test "a point has a number for each variable" {
  f = Ring.new(101, ["x", "y"]).parse("x^2*y - 3")
  expect f.evaluate([-2, 5]) == 17 and f.evaluate([0, 0]) == 98
  expect f.evaluate([1]) fails :not_one_per_variable
}
