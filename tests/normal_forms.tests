import packed_poly { Ring }
import /test/support/moduli { largest_prime }
import /test/support/texts { ideal_of }
import ./model { Model }
import ./samples { Sampler }

test "an ideal contains polynomials that its generators can't divide" {
  ring = Ring.new(101, ["x", "y"])
  given = [ring.parse("x^3 - 2*x*y"), ring.parse("x^2*y - 2*y^2 + x")]
  ideal = ring.ideal(given)
  member = ring.parse(each("x^2", "y^3"))
  expect ideal.contains(member) and member.divide_by_list(given).remainder == member

  other = ring.parse("x^3 + y^2 + 1")
  expect not ideal.contains(other) and "{ideal.normal_form(other)}" == "-50*x + 1"
}

test "an empty list's ideal contains only zero, and a contradiction's contains everything" {
  ring = Ring.new(101, ["x", "y"])
  f = ring.parse(each("0", "1", "x^9223372036854775807 + y"))
  (nothing, everything) = (ring.ideal([]), ideal_of(ring, "x*y - 1, x^2"))
  expect nothing.normal_form(f) == f and nothing.contains(f) == f.is_zero()
  expect everything.normal_form(f) == ring.constant(0) and everything.contains(f)
}

test "a polynomial from another ring is refused, even if it's zero" {
  ideal = ideal_of(Ring.new(101, ["x", "y"]), each("", "1", "x"))
  foreign = Ring.new(101, ["x"]).constant(each(0, 1))
  expect ideal.normal_form(foreign) fails :different_rings
  expect ideal.contains(foreign) fails :different_rings
}

test "a normal form is the model's remainder, and no sum of multiples changes it" (seed: Int) {
  var sampler = Sampler.for_systems(seed)
  given = sampler.system().map(sample => sample.polynomial)
  ideal = sampler.ring.ideal(given)
  f = sampler.next(6)
  form = ideal.normal_form(f.polynomial)
  basis = ideal.basis().map(member => Model.of(sampler.ring.prime(), member.terms()))
  expect f.model.divide(basis).1.matches(form)
  expect ideal.contains(f.polynomial) == form.is_zero()

  var inside = sampler.ring.constant(0)
  for generator in given {
    inside = inside.add(generator.multiply(sampler.next(3).polynomial))
  }

  expect ideal.contains(inside) and ideal.normal_form(f.polynomial.add(inside)) == form
}

test "a normal form by one polynomial is the remainder, whether that's short or long" {
  ring = Ring.new(each(65_521, largest_prime), ["x", "y"])
  divisor = ring.parse("3*x + y + 2").power(each(1, 6, 7))
  f = ring.parse("x - 5*y + 1").power(30)
  expect ring.ideal([divisor]).normal_form(f) == f.divide(divisor).remainder
}

test "a huge multiple of a member that has one term is found at once" {
  ring = Ring.new(101, ["x", "y", "z"])
  expect ideal_of(ring, "x - y, z").contains(ring.parse("x^1000000000000*z"))
}
