import random { Rng }
import /test/support/texts { ring_with }
import ./other_rings { other_ring, refusal, used_names, with_some_missing }
import ./samples { Sample, Sampler }

fn moved(text: Str, from: Str, to: Str) -> Text {
  "{ring_with(from).parse(text).move_to(ring_with(to))}"
}

test moved {
  "x^2*y - 3*x + 1", "x y", "x y"       => "x^2*y - 3*x + 1"
  "x^2 + 2*x*y^2 + 3*y^2", "x y", "y x" => "2*y^2*x + 3*y^2 + x^2"
  "x + 2*z", "x y z", "t z x"           => "2*z + x"
  "x + y - x", "x y", "y"               => "y"
  "7", "x y", ""                        => "7"
  "0", "x y", ""                        => "0"
  "7", "", "x y"                        => "7"
  "0", "x y", "y x"                     => "0"
}

test "a helper variable can go anywhere, and the rings still don't mix" {
  (names, sum) = each(("x y t", "x^2*y - 3*x + t + 1"), ("t x y", "x^2*y + t - 3*x + 1"))
  (f, ring) = (ring_with("x y").parse("x^2*y - 3*x + 1"), ring_with(names))
  expect "{f.move_to(ring).add(ring.variable("t"))}" == sum
  expect f.move_to(ring).move_to(f.ring) == f
  expect f.add(ring.variable("t")) fails :different_rings
}

test "a variable that isn't used can be dropped" {
  f = ring_with("x y").parse("y^4 - 5*y^2 + 4").move_to(ring_with("y"))
  expect f.evaluate([2]) == 0 and f.evaluate([3]) == 40
}

test "the missing variable that's named is the earliest in the old ring" {
  expect moved("z^3 + y", "x y z", "x") fails :unknown_variable("y")
  expect moved("z^3 + y", "z y x", "x") fails :unknown_variable("z")
  expect moved("z^3 + y", "x y z", "y x") fails :unknown_variable("z")
}

test "another prime is refused first, even for zero" {
  f = ring_with("x y").parse(each("0", "x"))
  expect f.move_to(ring_with(each("y", "x y"), 103)) fails :different_rings
}

fn check_move(sample: Sample, is_shuffled: Bool, edit rng: Rng) {
  f = sample.polynomial
  ring = other_ring(f.ring, used_names(f.ring, [f]), is_shuffled, edit rng)
  there = f.move_to(ring)
  expect there.ring == ring
  expect sample.model.move(f.ring.variables(), ring.variables()).matches(there)
  expect there.move_to(f.ring) == f and f.move_to(f.ring) == f

  numbers = Map.of(f.ring.variables() + ring.variables(), name => (name, Int.wrap(rng.next())))
  expect there.evaluate(ring.variables().map(name => numbers[name]))
    == f.evaluate(f.ring.variables().map(name => numbers[name]))
}

test "a moved polynomial is the model's, keeps its value, and moves back" (seed: Int) {
  var sampler = Sampler.new(seed), rng = random.new(seed)
  check_move(sampler.next(20), each(false, true), edit rng)
}

test "a polynomial in every variable moves, whichever words their fields are in" (seed: Int) {
  var rng = random.new(seed)
  steps = List.filled(rng.between(1, 70), 1 << rng.below(56))
  var sampler = Sampler.with_steps(101, steps)
  check_move(sampler.next(8), each(false, true), edit rng)
}

test "a polynomial of several pages moves" {
  var sampler = Sampler.with_steps(each(65_521, 65_537), [1, 0, 1, 1]), rng = random.new(1)
  check_move(sampler.crowd(11_000), each(false, true), edit rng)
}

test "a degree that just fills a field, or is just too large for it, moves among any variables" {
  degree = Int.max_value() >> each(0..62)
  for text in ["x^{degree} + x*y^{degree - 1} + y", "x^{degree / 2 + 1} + y^{degree / 2 + 1}"] {
    f = ring_with("x y").parse(text)
    for helpers in 0..34 {
      names = List.filled_by(helpers, at => "t{at}").join(" ")
      for ring in [ring_with("x {names} y"), ring_with("{names} y x")] {
        expect f.move_to(ring) == ring.parse(text) and ring.parse(text).move_to(f.ring) == f
      }
    }
  }
}

test "a ring that lacks any used variable is refused" (seed: Int) {
  var sampler = Sampler.new(seed), rng = random.new(seed)
  f = sampler.next(5).polynomial
  used = used_names(f.ring, [f])
  if used.is_empty() { return }
  (kept, missing) = with_some_missing(used, edit rng)
  ring = ring_with(kept.join(" "), f.ring.prime())
  expect refusal(() => f.move_to(ring)) == "the ring has no variable named {missing}"
}
