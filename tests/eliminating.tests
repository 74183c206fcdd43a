import packed_poly { Ideal, Polynomial, Ring, Term }
import random
import /test/support/texts { ideal_of, listed }
import ./samples { Sampler }

fn eliminated(system: Str, names: [Str]) -> Text {
  listed(ideal_of(Ring.new(101, ["x", "t", "y", "z"]), system).eliminate(names))
}

test eliminated {
  "x*y - 1, x^2", ["x", "y"]                   => "1"
  "", ["x"]                                    => ""
  "x - t^3, y - t^4, z - t^5", ["t"]           => "y^5 - z^4, x*y^3 - z^3, x^3 - y*z, x^2*y - z^2, x*z - y^2"
  "x - t^3, y - t^4, z - t^5", ["y", "t", "y"] => "x^5 - z^3"
  "x*y - 1, y^2 - x", ["t"]                    => "x^2 - y, x*y - 1, y^2 - x"
}

test "a circle meets a hyperbola in the same points, among any number of unused variables" {
  unused = each(0, 30)
  var names = List.filled_by(3 * unused, at => "u{at}")
  names.insert(2 * unused, "y")
  names.insert(unused, "x")
  ideal = ideal_of(Ring.new(101, names.map(name => name[..])), "x^2 + y^2 - 5, x*y - 2")
  expect listed(ideal) == "y^3 + 2*x - 5*y, x^2 + y^2 - 5, x*y - 2"
  expect listed(ideal.eliminate(["x"])) == "y^4 - 5*y^2 + 4"
  expect listed(ideal.eliminate(["y"])) == "x^4 - 5*x^2 + 4"
  expect ideal.eliminate(["y", "x"]) == ideal.ring.ideal([]) and ideal.eliminate([]) == ideal

  expect ideal.eliminate(["x", "z"]) fails :unknown_variable("z")
  expect ideal.ring.ideal([]).eliminate(["z"]) fails :unknown_variable("z")
}

test "the fields widen in the middle of a division, up to the highest degree" {
  n = each(100, 32_766, 1 << 40, Int.max_value() / 7)
  expect eliminated("t - x^{n}, y - t^7", ["t"]) == "x^{7 * n} - y"
  expect eliminated("x^{n}*y - 1, x^{n}*z - y^{n}", ["x"]) == "y^{n + 1} - z"
}

test "elimination refuses a degree only if a step needs such a term" {
  (n, top) = (1 << 62, Int.max_value())
  expect eliminated("t - x^{n}, y - t^2", ["t"]) fails :degree_too_large
  expect eliminated("t - x^{top}, y - z^{top}", ["t", "y"]) == ""
  expect eliminated("t - x^{top}, y - z^{top}", ["t"]) == "z^{top} - y"
}

test "no new basis is worked out if the old one shows the answer" {
  // A new one would take a step for each power of y.
  n = 1 << 40
  system = "x^{n}*y - 1, x^{n}*z - y^{n}, t^2 - 3"
  expect eliminated(system, ["y", "z"]) == "t^2 - 3"
}

// Returns the lowest terms in at most two variables, whose exponents are multiples of a step.
fn lowest_terms(ring: Ring, kept: [Int], step: Int) -> List<Polynomial> {
  highest = [0, 30, 9][kept.size]
  var terms = List<Polynomial>()
  for first in 0..=highest {
    for second in 0..=(if kept.size == 2 { highest - first } else { 0 }) {
      var exponents = List.filled(ring.variables().size, 0)
      for at, variable in kept { exponents[variable] = step * [first, second][at] }
      terms.push(ring.polynomial([Term { coefficient: 1, exponents }]))
    }
  }

  terms
}

// Returns enough sums of these terms to make every one that the ideal contains. This is Gaussian
// elimination on their normal forms, so it needs no other order of terms.
fn sums_within(ideal: Ideal, terms: [Polynomial]) -> List<Polynomial> {
  var rows = Map<List<Int>, (Polynomial, Polynomial)>(), found = List<Polynomial>()
  for term in terms {
    var sum = copy term, form = ideal.normal_form(term)
    while form.term(0) is some(leading) and rows.get(leading.exponents) is some(row) {
      scale = (row.1.term(0) else panic("no row is zero")).coefficient
      sum = sum.scale(scale).subtract(row.0.scale(leading.coefficient))
      form = form.scale(scale).subtract(row.1.scale(leading.coefficient))
    }

    if form.term(0) is some(leading) {
      rows[leading.exponents] = (sum, form)
    } else {
      found.push(sum)
    }
  }

  found
}

test "elimination invents no polynomial, and loses none of a low degree" (seed: Int) {
  var sampler = Sampler.for_systems(seed), rng = random.new(seed)
  ring = sampler.ring
  ideal = ring.ideal(sampler.system().map(sample => sample.polynomial))

  var used = List.filled_by(sampler.steps.size, at => at).filter(at => sampler.steps[at] > 0)
  rng.shuffle(edit used)
  count = rng.between(1, min(2, used.size))
  names = used[..count].map(at => ring.variables()[at][..])
  left = ideal.eliminate(names)
  expect ring.ideal(left.basis()) == left
  for member in left.basis() {
    expect ideal.contains(member)
    expect member.terms().all(term => used[..count].all(at => term.exponents[at] == 0))
  }

  terms = lowest_terms(ring, used[count..], sampler.steps[used[0]])
  for sum in sums_within(ideal, terms) { expect left.contains(sum) }
  expect ideal.eliminate(names[1..]).eliminate(names[..1]) == left
}

test "eliminating a variable that's been solved for is the same as substituting" (seed: Int) {
  var sampler = Sampler.for_systems(seed)
  ring = sampler.ring
  position = sampler.steps.find_where(step => step == 1) else return
  name = ring.variables()[position]
  value = sampler.next(3).polynomial.substitute(name, ring.constant(1))
  given = sampler.system().map(sample => sample.polynomial)
  expect ring.ideal(given + [ring.variable(name).subtract(value)]).eliminate([name])
    == ring.ideal(given.map(f => f.substitute(name, value)))
}

test "the system in README.md has its four solutions" {
  ring = Ring.new(101, ["x", "y"])
  system = ideal_of(ring, "x^2 + y^2 - 5, x*y - 2")
  expect system.contains(ring.parse("x^2 + 2*x*y + y^2 - 9"))
  expect system.normal_form(ring.parse("x^3")) == ring.parse("5*x - 2*y")

  in_y = system.eliminate(["x"]).basis()[0]
  roots = List.filled_by(101, y => y).filter(y => in_y.evaluate([0, y]) == 0)
  expect roots.map(y => listed(ring.ideal(system.basis() + [ring.parse("y - {y}")])))
    == ["x - 2, y - 1", "x - 1, y - 2", "x + 1, y + 2", "x + 2, y + 1"]
}
