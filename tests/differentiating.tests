import packed_poly { Ring }
import ./samples { Sampler }

test "derivatives agree with the model" (seed: Int) {
  var sampler = Sampler.new(seed)
  a = sampler.next(20)
  for at, name in sampler.ring.variables() {
    expect a.model.derivative(at).matches(a.polynomial.derivative(name))
  }
}

test "a power that the prime divides has no derivative" {
  ring = Ring.new(7, ["x", "y"])
  expect ring.parse("x^7000000000*y + x^2*y + y").derivative("x") == ring.parse("2*x*y")
}

test "an unknown variable is refused" {
  expect Ring.new(7, ["x"]).constant(1).derivative("y") fails :unknown_variable("y")
}

test "a derivative of several parts agrees with the model" {
  var sampler = Sampler.with_steps(101, [1, 1, each(1, 1000)])
  a = sampler.sum_of(35_000, 300)
  expect a.model.derivative(1).matches(a.polynomial.derivative("x1"))
}
