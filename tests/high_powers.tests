// High powers in systems that have finitely many solutions.

import packed_poly { Polynomial, Ring, Term }
import random { Rng }
import tasks
import /test/support/moduli { largest_prime }
import /test/support/systems { katsura }
import /test/support/texts { ideal_of, listed }
import ./model { divides }
import ./samples { ring_of }

// A test counts steps for its CPU time, so this doesn't depend on the machine.
const limits = tasks.Limits { cpu: :total(10s), memory: 200 << 20 }

test "the normal form of a high power in Katsura's system is quick" {
  system = katsura(7, 101)
  (ideal, power) = (system[0].ring.ideal(system), system[0].ring.parse("u7^101"))
  form = tasks.isolated(limits: limits, () => ideal.normal_form(power))
  expect form.term_count() == 127 and form.evaluate([1, 2, 3, 4, 5, 6, 7, 8]) == 16
  expect "{form}".starts_with("-24*u7^7 + 8*u6^6 - 9*u6^5*u7 ")
}

test "the normal form of a power with 19 digits is quick" {
  ring = Ring.new(101, ["x", "y"])
  (ideal, power) = (ideal_of(ring, "x^2 + y^2 - 5, x*y - 2"), ring.parse("x^1000000000000000003"))
  expect tasks.isolated(limits: limits, () => "{ideal.normal_form(power)}") == "5*x - 2*y"
  expect tasks.isolated(limits: limits, () => ideal.contains(power.subtract(ring.parse("x^3"))))
}

fn quick_form(prime: Int, names: [Str], system: Str, text: Str) -> Text {
  ring = Ring.new(prime, names)
  (ideal, f) = (ideal_of(ring, system), ring.parse(text))
  tasks.isolated(limits: limits, () => "{ideal.normal_form(f)}")
}

test "a high power's normal form is right where a solution is repeated" {
  expect quick_form(101, ["x"], "x^3 - 3*x^2 + 3*x - 1", "x^1000000000000000000") == "x^2 - 3*x + 3"
}

test "the highest powers have normal forms modulo 2" {
  (ring, member, n) = (Ring.new(2, ["x"]), "x^3 + x + 1", Int.max_value())
  expect quick_form(2, ["x"], member, "x^{n}") == "1"
  expect quick_form(2, ["x"], member, "x^{n - 1}") == "x^2 + 1"
  expect ideal_of(ring, member).contains(ring.parse("x^{n} + 1"))
}

test "a variable that's in no equation may have a huge power too" {
  expect quick_form(103, ["x", "t"], "x^2 + 1", "x^4611686018427387903*t^4611686018427387904")
    == "-x*t^4611686018427387904"
}

const kept_solutions: [(Size, Str)] = [
  (4, "u4^2 - 34*u4, u0 + 2*u4 - 1, u1, u2, u3"),
  (5, "u5^2 - 34*u5, u0 + 2*u5 - 1, u1, u2, u3, u4"),
  (
    6,
    "u5^2 + 11*u5, u5*u6 - 10*u5, u6^2 - 31*u5 - 34*u6, u0 + 7*u5 + 2*u6 - 1, u1 - 40*u5, u2 + 25*u5, u3 + 44*u5, u4 + 19*u5",
  ),
]

test "keeping the solutions of Katsura's system modulo 101 is quick" {
  (n, expected) = each(kept_solutions)
  system = katsura(n, 101)
  ring = system[0].ring
  var list = if each(false, true) { copy ring.ideal(system).basis() } else { copy system }
  list.insert(if each(false, true) { 0 } else { list.size }, ring.parse("u0^101 - u0"))
  expect tasks.isolated(limits: limits, () => listed(ring.ideal(list))) == expected
}

fn quick_basis(prime: Int, system: Str) -> Text {
  tasks.isolated(limits: limits, () => listed(ideal_of(Ring.new(prime, ["x", "y"]), system)))
}

test "keeping the solutions modulo a large prime is quick" {
  (p, q) = ((1 << 31) - 1, (1 << 61) - 1)
  expect quick_basis(p, "y^4 - 5*y^2 + 4, y^{p} - y") == "y^4 - 5*y^2 + 4"
  expect quick_basis(q, "y^3 - 2*y^2 + y - 2, y^{q} - y") == "y - 2"
  expect quick_basis(q, "x^2 + y^2 - 3, x*y + 2, x^{q} - x") == "1"
}

test "the solutions that are kept modulo a large prime can be eliminated from, and moved" {
  p = (1 << 31) - 1
  (ring, system) = (Ring.new(p, ["x", "y"]), "x^2 + y^2 - 5, x^3*y - 8, x^{p} - x")
  ideal = tasks.isolated(limits: limits, () => ideal_of(ring, system))
  expect listed(ideal)
    == "y^3 - 400000753*x + 800001505*y, x^2 + y^2 - 5, x*y - 153818833*y^2 + 153818831"
  expect listed(ideal.eliminate(["x"])) == "y^4 + 233897724*y^2 - 233897725"

  there = ideal.move_to(Ring.new(p, ["y", "x"]))
  expect listed(there)
    == "x^3 + 1015276087*y + 566103776*x, y^2 + x^2 - 5, y*x + 153818833*x^2 - 615275334"
  expect there.move_to(ring) == ideal
}

// Some equations, and all their solutions. The ring's last variable is in no equation.
type System { ring: Ring, equations: List<Polynomial>, solutions: List<List<Int>> }

// Each variable, less a polynomial in the later ones, is one of a few different numbers. So no
// solution is repeated, and a normal form is known by its values at them.
fn System.drawn(edit rng: Rng) -> System {
  (prime, count) = ([3, 101, 32_003, largest_prime][rng.below(4)], rng.between(1, 4))
  ring = ring_of(prime, count + 1)
  var equations = List<Polynomial>()
  var solutions: List<List<Int>> = [List.filled(count + 1, rng.below(prime))]
  for variable in reverse 0..count {
    var offset = ring.constant(rng.below(prime))
    for later in variable + 1..count {
      offset = offset.add(ring.parse("{rng.below(prime)}*x{later}^{rng.between(1, 2)}"))
    }

    roots = List.filled_by(rng.between(1, 3), at => offset.add(ring.constant(at)))
    var equation = ring.constant(1), longer = List<List<Int>>()
    for root in roots {
      equation = equation.multiply(ring.variable("x{variable}").subtract(root))
      for solution in solutions {
        var point = copy solution
        point[variable] = root.evaluate(solution)
        longer.push(point)
      }
    }

    equations.push(equation)
    solutions = longer
  }

  System { ring, equations, solutions }
}

// Returns a few terms, whose degrees may be anything up to the limit. Only the variables of the
// equations are raised that high.
fn System.high_terms(self, edit rng: Rng) -> Polynomial {
  count = @equations.size
  @ring.polynomial(List.filled_by(rng.between(1, 4), _ => {
    var exponents = List.filled(count + 1, 0), room = Int.max_value() >> rng.below(58)
    exponents[count] = rng.below(3)
    room -= exponents[count]
    for _ in 0..rng.between(1, 3) {
      exponent = if room == 0 or rng.chance(0.3) { room } else { rng.below(room) }
      exponents[rng.below(count)] += exponent
      room -= exponent
    }

    Term { coefficient: rng.between(1, @ring.prime() - 1), exponents }
  }))
}

test "any normal form in a finite system is quick, reduced, and right at each solution" (
  seed: Int,
) {
  var rng = random.new(seed)
  system = System.drawn(edit rng)
  (ideal, f) = (system.ring.ideal(system.equations), system.high_terms(edit rng))
  form = tasks.isolated(limits: limits, () => ideal.normal_form(f))
  for solution in system.solutions { expect form.evaluate(solution) == f.evaluate(solution) }
  for member in ideal.basis() {
    expect not form.terms().any(term => divides(member.terms()[0], term))
  }
}

test "a high power's normal form is quick if a member is long, or has a huge degree itself" {
  ring = Ring.new(32_003, ["x", "y"])
  (n, m) = (Int.max_value(), 1_000_000_007)
  (system, expected) = each(
    ("{ring.parse("x^200").divide(ring.parse("x - 1")).quotient}", "x^{n % 200}"),
    ("x^{m} - y, y^{m} - 1", "x^{n % m}*y^{n / m % m}"),
    ("x - y", "y^{n}"),
  )
  (ideal, power) = (ideal_of(ring, system), ring.parse("x^{n}"))
  expect tasks.isolated(limits: limits, () => ideal.normal_form(power)) == ring.parse(expected)
}

test "a high power that cancels at once doesn't wait for a huge normal form" {
  ring = Ring.new(largest_prime, ["x", "y"])
  member = ring.parse(each("x - y - 1", "x^1000000 - x - 1"))
  (ideal, multiple) = (ring.ideal([member]), member.multiply(ring.parse("x^1000000000000000000")))
  expect tasks.isolated(limits: limits, () => ideal.contains(multiple))
}

test "adding any polynomials to a finite system is quick, and keeps just their solutions" (
  seed: Int,
) {
  var rng = random.new(seed)
  system = System.drawn(edit rng)
  (ring, kept) = (system.ring, system.solutions[rng.below(system.solutions.size)])
  spare = ring.variables()[system.equations.size]
  added = List.filled_by(rng.between(1, 3), _ => {
    f = system.high_terms(edit rng).substitute(spare, ring.constant(1))
    f.subtract(ring.constant(f.evaluate(kept)))
  })

  var list = system.equations + added
  rng.shuffle(edit list)
  ideal = tasks.isolated(limits: limits, () => ring.ideal(list))
  for solution in system.solutions {
    expect ideal.basis().all(member => member.evaluate(solution) == 0)
      == added.all(f => f.evaluate(solution) == 0)
  }

  finite = ring.ideal(system.equations)
  expect ideal == ring.ideal(system.equations + added.map(f => finite.normal_form(f)))
}

test "a system is quick if high powers are among the equations that make it finite" {
  n = Int.max_value()
  expect quick_basis(101, "x^{n} - y, x - 1") == "x - 1, y - 1"
  expect quick_basis(101, "x^{n} - 2, x - y") == "y^{n} - 2, x - y"

  // In Euclid's algorithm for these, it's a pair that has the second long division.
  (a, b) = (1_000_000_000_000_000_005, 5_000_000_000)
  expect quick_basis(101, "x^{a} - 1, x^{b} - 1") == "x^5 - 1"
}

// Squaring would have 100 million pairs of terms in each product.
test "a normal form that division soon finds doesn't wait for long squares" {
  ring = Ring.new(largest_prime, ["x"])
  (member, power) = (ring.parse("x^10000 - x^9999 - 1"), ring.parse("x^300000"))
  ideal = ring.ideal([member])
  form = tasks.isolated(limits: tasks.Limits { cpu: :total(1s) }, () => ideal.normal_form(power))
  expect form == power.divide(member).remainder
}
