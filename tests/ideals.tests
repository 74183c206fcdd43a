import packed_poly { Ring }
import random
import /test/support/texts { ideal_of, listed }
import ./model { basis_of }
import ./samples { Sampler }

fn basis(prime: Int, system: Str) -> Text {
  listed(ideal_of(Ring.new(prime, ["x", "y", "z"]), system))
}

test basis {
  101, "x^3 - 2*x*y, x^2*y - 2*y^2 + x" => "x^2, x*y, y^2 + 50*x"
  2, "x^3 - 2*x*y, x^2*y - 2*y^2 + x"   => "x"
  101, "x*y - 1, x^2"                   => "1"
  101, "x + y, x - y"                   => "x, y"
  2, "x + y, x - y"                     => "x + y"
  101, "x^2 + y^2 - 5, x*y - 2"         => "y^3 + 2*x - 5*y, x^2 + y^2 - 5, x*y - 2"
  101, ""                               => ""
  101, "0, 0"                           => ""
  101, "0, 7"                           => "1"
}

test "a ring with no variables has just two ideals" {
  ring = Ring.new(5, [])
  expect listed(ideal_of(ring, "0")) == "" and listed(ideal_of(ring, "3, 2")) == "1"
}

test "a generator from another ring is refused, even if it's zero" {
  ring = Ring.new(101, ["x", "y"])
  foreign = Ring.new(103, ["x", "y"]).constant(each(0, 1))
  expect ring.ideal([ring.constant(1), foreign]) fails :different_rings
}

test "the fields widen as a basis needs" {
  n = each(100, 32_766, 1 << 40, (1 << 62) - 1)
  given = "x^{n}*y - 1, x^{n}*z - y^{n}"
  expect basis(101, given) == "{given}, y^{n + 1} - z"
}

test "a degree is refused only if a step needs such a term" {
  n = 1 << 62
  expect basis(101, "x^{n}*z - y^{n}, y^{n}*z - 1") fails :degree_too_large

  // The leading terms' common multiples are too large, but nothing else is.
  top = Int.max_value()
  expect basis(101, "x^{top} - y, y^{top} - z") == "x^{top} - y, y^{top} - z"
  expect basis(101, "x^{top - 1}*z, y^{top - 1}*z") == "x^{top - 1}*z, y^{top - 1}*z"
  expect basis(101, "x^{n}*z - 1, y^{n}*z - 1") == "y^{n}*z - 1, x^{n} - y^{n}"
}

test "a basis is the model's" (seed: Int) {
  var sampler = Sampler.for_systems(seed)
  system = sampler.system()
  ideal = sampler.ring.ideal(system.map(sample => sample.polynomial))
  expected = basis_of(system.map(sample => sample.model))
  expect ideal.basis().size == expected.size
  for at, member in expected { expect member.matches(ideal.basis()[at]) }
}

test "any list that generates an ideal gives the same basis" (seed: Int) {
  var sampler = Sampler.for_systems(seed), rng = random.new(seed)
  given = sampler.system().map(sample => sample.polynomial)
  ideal = sampler.ring.ideal(given)

  var other = given.map(f => f.scale(rng.between(1, f.ring.prime() - 1)))
  other[0] = other[0].add(given[1].multiply(sampler.next(2).polynomial))
  other.extend([sampler.ring.constant(0), given[1], given[0].multiply(given[1])])
  rng.shuffle(edit other)
  expect sampler.ring.ideal(other) == ideal and sampler.ring.ideal(ideal.basis()) == ideal
}

test "ideals are equal exactly when they have the same ring and polynomials" {
  ring = Ring.new(101, ["x", "y"])
  ideal = ideal_of(ring, "x^3 - 2*x*y, x^2*y - 2*y^2 + x")
  expect ideal == ideal_of(Ring.new(101, ["x", "y"]), "x^2, x*y, 2*y^2 - x, 0, x^2")
  expect ideal != ideal_of(ring, "x^2, x*y, y^2") and ideal != ideal_of(ring, "x^2, x*y")

  system = each("", "1", "x")
  expect ideal_of(ring, system) != ideal_of(Ring.new(101, ["x", "z"]), system)
  expect ideal_of(ring, system) != ideal_of(Ring.new(103, ["x", "y"]), system)
}
