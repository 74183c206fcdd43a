import packed_poly { Polynomial, Ring, Term }
import random
import sim
import tasks
import /test/support/moduli { largest_prime }
import ./model { Model }
import ./samples { Sampler }

test "values agree with the model" (seed: Int) {
  var sampler = Sampler.new(seed)
  (a, point) = (sampler.next(20), sampler.point())
  expect a.polynomial.evaluate(point) == a.model.evaluate(point)
}

test "values from tables of powers agree with the model" {
  (variables, highest) = each((2, 60), (3, 12), (6, 4), (9, 2))
  var sampler = Sampler.with_steps(each(2, 65_521, largest_prime), List.filled(variables, 1))
  a = sampler.sum_of(if variables == 9 { 30_000 } else { 3000 }, highest)
  var point = sampler.point()
  expect a.polynomial.evaluate(point) == a.model.evaluate(point)
  point[variables - 1] = 0
  expect a.polynomial.evaluate(point) == a.model.evaluate(point)
}

test "a point has a number for each variable" {
  f = Ring.new(101, ["x", "y"]).parse("x^2*y - 3")
  expect f.evaluate([-2, 5]) == 17 and f.evaluate([0, 0]) == 98
  expect f.evaluate([1]) fails :not_one_per_variable
}

test "substitutions agree with the model" (seed: Int, choice: u8) {
  var sampler = Sampler.new(seed)
  names = sampler.ring.variables().map(name => name)
  if names.is_empty() { return }

  // The model multiplies once for each power, so the variable that's replaced has small ones.
  variable = Int(choice) % names.size
  var terms = sampler.next(12).model.terms()
  for edit term in terms { term.exponents[variable] %= 7 }

  value = sampler.next(4)
  expected = Model.of(sampler.ring.prime(), terms).substitute(variable, value.model)
  expect expected.matches(
    sampler.ring.polynomial(terms).substitute(names[variable], value.polynomial)
  )
}

// Modulo 5, the powers have two digits.
test "substitutions in a long polynomial agree with the model" {
  (prime, step) = each((5, 1), (65_521, 1), (largest_prime, 1), (largest_prime, 15))
  var sampler = Sampler.with_steps(prime, [1, 1, step, 1])
  a = sampler.sum_of(9000, 10)
  (variable, text) =
    each((0, "0"), (3, "3"), (1, "-1"), (1, "2*x0*x1^300"), (0, "x0 + 1"), (3, "x0 - x1^2 + 2"))
  value = sampler.ring.parse(text)
  expected = a.model.substitute(variable, Model.of(prime, value.terms()))
  expect a.polynomial.term_count() > 4096
  expect expected.matches(a.polynomial.substitute("x{variable}", value))
}

test "wide gaps between powers, and long values, agree with the model" {
  ring = Ring.new(65_537, ["x", "y", "z"])
  a = ring.parse("1 + y + z")
    .power(50)
    .multiply(ring.parse(each("x^70 + x^69 + x^25 + x^2", "x^3 + x^2 + x + 1")))
  value = ring.parse("y - 2").power(if a.degree() == 53 { 21 } else { 1 })
  expected = Model.of(65_537, a.terms()).substitute(0, Model.of(65_537, value.terms()))
  expect expected.matches(a.substitute("x", value))
}

fn with_x_replaced(text: Str, value: Str) -> Text {
  ring = Ring.new(5, ["x", "y"])
  "{ring.parse(text).substitute("x", ring.parse(value))}"
}

test with_x_replaced {
  "x^2 + y", "x + 1"                 => "x^2 + 2*x + y + 1"
  "x^2 - y^2", "-y"                  => "0"
  "x*y + y", "0"                     => "y"
  "0", "x + y"                       => "0"
  "x^9223372036854775807 + x", "-1"  => "-2"
  "x^3000000000 + y", "y^3000000000" => "y^9000000000000000000 + y"
  "x^30517578125 + x", "y + 1"       => "y^30517578125 + y + 2"
  // The power that's left would be too long to work out, but it's multiplied by zero.
  "x^1000000000001 - x^1000000000000*y - x^1000000000000", "y + 1" => "0"
}

test "a substitution is refused for a degree that isn't an Int, a wrong name or a wrong ring" {
  expect with_x_replaced("x^4611686018427387904", each("y^2", "y^2 + 1")) fails :degree_too_large
  x = Ring.new(7, ["x"]).variable("x")
  expect x.substitute("y", x) fails :unknown_variable("y")
  expect x.substitute("x", Ring.new(5, ["x"]).constant(1)) fails :different_rings
}

// Optimized, each of these takes under a second.
test "a substitution is quick when its powers are far apart, or their terms never meet" {
  ring = Ring.new(largest_prime, ["x", "y", "z"])
  (text, replacement, count) = each(
    ("x^1400 + x^700", "x + y + z", 1_228_152),
    ("x^200000 + x^100000", "x + 1", 200_001),
    ("x^240 + x^120", "x^1001*y^999 + x^1001 + 2*y^999 + 3", 58_081),
    (List.filled_by(1500, n => "x^{n}").join(" + "), "x + y", 1_125_750),
  )
  (f, value) = (ring.parse(text), ring.parse(replacement))
  answer = tasks.isolated(limits: tasks.Limits { cpu: :total(10s) }, () => f.substitute("x", value))
  expect answer.term_count() == count
  expect answer.evaluate([2, 3, 5]) == f.evaluate([value.evaluate([2, 3, 5]), 3, 5])
}

// Each value comes with a power of it that has at most about 100,000 terms.
const high_powers: [(Str, Int)] = [
  ("x + 1", 100_000),
  ("2*y - z", 100_000),
  ("x*z + 3*y^1000", 100_000),
  ("x + y + z", 450),
  ("x^2 - y*z + 3", 450),
  ("x + 2*y - z + 1", 80),
  ("x^1001*y^999 + x^1001 + 2*y^999 + 3", 200),
]

test "substituting in a sum is about as quick as substituting in each of its terms" {
  set_time_limit(120s)
  ring = Ring.new(each(1009, largest_prime), ["x", "y", "z"])
  (text, highest) = each(high_powers)
  value = ring.parse(text)

  // The more terms there are, the lower their powers.
  count = if value.term_count() == 2 { each(2, 20, 500) } else { each(2, 3) }
  var rng = random.new(count)
  gap = (2 * highest).ceil_div(count * count)
  terms = List.filled_by(count, at => Term {
    coefficient: rng.between(1, 1000),
    exponents: [(at + 1) * gap, rng.below(3), rng.below(2)],
  })

  singles = terms.map(term => ring.polynomial([term]))
  sim.allow_panics(20)

  // The limit doubles until it's enough for the terms one by one.
  var limit = 50ms
  loop {
    parts = substituted_within(limit, singles, value) catch tasks.StopReport(_) {
      limit = limit * 2
      continue
    }

    expected = ring.polynomial(parts.flat_map(part => part.terms()))
    expect substituted_within(limit * 16, [ring.polynomial(terms)], value) == [expected]
    return
  }
}

// A test counts steps for its CPU time, so this doesn't depend on the machine.
fn substituted_within(limit: Duration, all: [Polynomial], value: Polynomial) -> List<Polynomial> {
  limits = tasks.Limits { cpu: :total(limit) }
  tasks.isolated(limits: limits, () => all.map(f => f.substitute("x", value)))
}

// The terms fill a line in some direction, as powers of x do, or a homogeneous polynomial's terms.
// The answers have at most about 200,000 terms.
test "substituting a linear value in a line of terms takes time in proportion to the answer" {
  set_time_limit(120s)
  ring = Ring.new(each(1009, largest_prime), ["x", "y", "z", "w"])
  (text, partner, count) = each(
    ("x + y + 1", "1", 600),
    ("3*y - 5*z + 7", "1", 600),
    ("2*x + 3*y + 4*z + 5", "1", 100),
    ("2*x - y + 3", "y", 600),
    ("x + 2*y - z", "z", 600),
    ("y + 2*z + 3*w", "y", 600),
  )
  var rng = random.new(count)
  (value, step) = (ring.parse(text), each(1, 3))
  f = ring.parse(
    List
      .filled_by(count / step, at => {
        "{rng.between(1, 1000)}*x^{at * step}*{if partner == "1" { "1" } else { "{partner}^{count - at * step}" }}"
      })
      .join(" + ")
  )

  answer = substituted_within(1s, [f], value)[0]
  expect answer.evaluate([2, 3, 5, 7]) == f.evaluate([value.evaluate([2, 3, 5, 7]), 3, 5, 7])
}
