import random
import /test/support/texts { ideal_of, listed, ring_with }
import ./model { basis_of }
import ./other_rings { other_ring, refusal, used_names, with_some_missing }
import ./samples { Sampler }

fn moved(system: Str, from: Str, to: Str) -> Text {
  listed(ideal_of(ring_with(from), system).move_to(ring_with(to)))
}

test moved {
  "x^2 + y^2 - 5, x*y - 2", "x y", "x y t" => "y^3 + 2*x - 5*y, x^2 + y^2 - 5, x*y - 2"
  "x^2 + y^2 - 5, x*y - 2", "x y", "y x"   => "x^3 + 2*y - 5*x, y^2 + x^2 - 5, y*x - 2"
  "x + 2*y", "x y", "y x"                  => "y - 50*x"
  "x - 1, y - 2", "x y", "y t x"           => "y - 2, x - 1"
  "x*y - 1, x^2", "x y", "t"               => "1"
  "x*y + x, x", "x y", "x"                 => "x"
  "", "x y", ""                            => ""
}

test "a helper variable leaves out a solution, and is then dropped" {
  (ring, wider) = (ring_with("x y"), ring_with("x y t"))
  ideal = ideal_of(ring, "x^2 + y^2 - 5, x*y - 2").move_to(wider)
  rest = wider.ideal(ideal.basis() + [wider.parse("x*t - t - 1")]).eliminate(["t"]).move_to(ring)
  expect listed(rest) == "x^2 + x - 2*y - 4, x*y - 2, y^2 - x + 2*y - 1"
  expect rest.ring == ring and rest.contains(ring.parse("x*y - 2"))
  expect ideal.contains(ring.parse("x*y - 2")) fails :different_rings
}

test "a variable can only be dropped once it's been eliminated" {
  curve = ideal_of(ring_with("x t y z"), "x - t^3, y - t^4, z - t^5")
  expect curve.move_to(ring_with("x y z")) fails :unknown_variable("t")
  expect listed(curve.eliminate(["t"]).move_to(ring_with("x y z")))
    == "y^5 - z^4, x*y^3 - z^3, x^3 - y*z, x^2*y - z^2, x*z - y^2"
}

test "the missing variable that's named is the earliest, whichever member has it" {
  expect moved(each("z^3 - 1, y - 1", "y^3 - 1, z - 1"), "x y z", "x") fails :unknown_variable("y")
}

test "another prime is refused first, even for the ideal of an empty list" {
  ideal = ideal_of(ring_with("x y"), each("", "1", "x"))
  expect ideal.move_to(ring_with(each("y", "x y"), 103)) fails :different_rings
}

test "the basis is worked out again only if the variables that it uses change their order" {
  // With z first, a step needs a term of degree 2n - 1.
  n = (1 << 62) + 1
  system = "x^{n} - y^{n - 1}*z, y^{n} - z^{n}"
  expect moved(system, "u x y z v", "v x t y u z") == system
  expect moved(system, "x y z", "z y x") fails :degree_too_large
}

// This is the exception in NOTES.md's rule 13.
test "a move back is refused if making that ideal needs too large a degree" {
  (ring, n) = (ring_with("x y z"), Int.max_value() / 3)
  ideal = ideal_of(ring, "x^{2 * n}*z^{n} + 2*z^{n}, 2*x^{n}*y^{2 * n} + 1")
  there = ideal.move_to(ring_with("z y x"))
  expect ring.ideal(there.basis().map(member => member.move_to(ring))) fails :degree_too_large
  expect there.move_to(ring) fails :degree_too_large
}

test "a moved ideal is the one that its moved list generates, and moves back" (seed: Int) {
  var sampler = Sampler.for_systems(seed), rng = random.new(seed)
  system = sampler.system()
  given = system.map(sample => sample.polynomial)
  ideal = sampler.ring.ideal(given)
  ring = other_ring(ideal.ring, used_names(ideal.ring, given), each(false, true), edit rng)
  there = ideal.move_to(ring)
  expect there == ring.ideal(given.map(f => f.move_to(ring)))
  expect there.move_to(ideal.ring) == ideal and ideal.move_to(ideal.ring) == ideal

  expected =
    basis_of(system.map(sample => sample.model.move(ideal.ring.variables(), ring.variables())))
  expect there.basis().size == expected.size
  for at, member in expected { expect member.matches(there.basis()[at]) }
}

test "a ring needs just the variables that are in the basis" (seed: Int) {
  var sampler = Sampler.for_systems(seed), rng = random.new(seed)
  ideal = sampler.ring.ideal(sampler.system().map(sample => sample.polynomial))
  (used, prime) = (used_names(ideal.ring, ideal.basis()), ideal.ring.prime())
  expect ideal.move_to(ring_with(used.reversed().join(" "), prime)).move_to(ideal.ring) == ideal
  if used.is_empty() { return }

  (kept, missing) = with_some_missing(used, edit rng)
  ring = ring_with(kept.join(" "), prime)
  expect refusal(() => ideal.move_to(ring)) == "the ring has no variable named {missing}"
}
