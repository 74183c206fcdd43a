// Times the work of an algebra program, modulo a small prime and a large one. The dense and sparse
// products are the usual benchmarks, by Fateman and by Monagan and Pearce.
//
// The arguments choose among the groups of work, and by default all are run. Each line ends with
// the size and the value of its answer, so that two builds can be compared.

import packed_poly { Ideal, ParseError, Polynomial, Problem, Ring, Term }
import random { Rng }
import /test/support/moduli { largest_prime }
import /test/support/systems { cyclic, katsura }

const primes: [Int] = [32_003, largest_prime]
const time_for_each_part = 1s

type Group = dense | long | far | sparse | wide | power | small | unusual | systems | moves

// Repeats some work, and returns its last answer and its mean time.
fn repeated<T: Owned>(work: fn() -> T fails Problem | ParseError) -> (T, Duration) {
  start = Clock.monotonic()
  var rounds = 0
  loop {
    answer = work()
    rounds += 1
    elapsed = Clock.monotonic() - start
    if elapsed >= time_for_each_part { return (answer, elapsed / rounds) }
  }
}

fn report(name: Str, time: Duration, answer: Str) {
  ms = (time.float_seconds() * 1000.0).to_fixed(2)
  Console.print("  {name.pad_end(40)}{ms.pad_start(9)} ms  {answer}")
}

fn timed(name: Str, work: fn() -> Polynomial fails Problem | ParseError) -> Polynomial {
  (answer, time) = repeated(work)
  value = answer.evaluate(point(answer.ring))
  report(name, time, "{answer.term_count().with_commas()} terms, worth {value}")
  answer
}

fn point(ring: Ring) -> List<Int> {
  var rng = random.new(1)
  ring.variables().map(_ => rng.between(2, ring.prime() - 1))
}

fn numbered_ring(prime: Int, variables: Size) -> Ring {
  names = List.filled_by(variables, at => "x{at + 1}")
  Ring.new(prime, names.map(name => name[..]))
}

fn random_polynomial(ring: Ring, terms: Int, highest_power: Int, edit rng: Rng) -> Polynomial {
  ring.polynomial(List.filled_by(terms, _ => {
    exponents = ring.variables().map(_ => rng.between(0, highest_power))
    Term { coefficient: rng.between(1, ring.prime() - 1), exponents }
  }))
}

fn multiply_and_divide(f: Polynomial, g: Polynomial, highest_power: Int) -> Polynomial {
  product = timed("product", () => f.multiply(g))
  quotient = timed("exact division", () => product.divide(f).quotient)
  if quotient != g { panic("dividing didn't undo multiplying") }

  var rng = random.new(2)
  inexact = product.add(random_polynomial(f.ring, 1000, highest_power, edit rng))
  _ = timed("division with a remainder", () => inexact.divide(f).remainder)
  product
}

fn transform(f: Polynomial, substitutions: [(Str, Str)]) {
  _ = timed("derivative, added back", () => f.add(f.derivative(f.ring.variables()[0])))
  numbers = point(f.ring)
  _ = timed("value", () => f.ring.constant(f.evaluate(numbers)))
  for (variable, text) in substitutions {
    value = f.ring.parse(text)
    _ = timed("{variable} = {text}", () => f.substitute(variable, value))
  }
}

fn time_dense(prime: Int) {
  ring = Ring.new(prime, ["x", "y", "z", "t"])
  f = ring.parse("1 + x + y + z + t").power(20)
  _ = multiply_and_divide(f, f.add(ring.constant(1)), 10)
}

fn time_long(prime: Int) {
  ring = numbered_ring(prime, 1)
  var rng = random.new(6)
  terms =
    List.filled_by(1_000_000, n => Term { coefficient: rng.between(1, prime - 1), exponents: [n] })
  for (longer, shorter) in [(66_000, 66_000), (1_000_000, 2000)] {
    (f, g) = (ring.polynomial(terms[..longer]), ring.polynomial(terms[..shorter]))
    product = timed("{longer} terms by {shorter}", () => f.multiply(g))
    _ = timed("divided by the {shorter}", () => product.divide(g).quotient)
  }
}

// These have few terms to begin with, or terms that are far from the constant.
fn time_far(prime: Int) {
  ring = Ring.new(prime, ["a", "b", "c", "d", "e", "f"])
  dense = ring.parse("1 + a + b + c + d + e + f").power(15)
  raised = dense.multiply(ring.parse("a^1000*b^1000*c^1000*d^1000*e^1000*f^1000"))
  product = timed("product with a common factor", () => raised.multiply(dense))
  _ = timed("divided back", () => product.divide(dense).quotient)

  plane = Ring.new(prime, ["x", "y"])
  (value, power) = (plane.parse("x + y + 1"), plane.parse("x^1000"))
  divisor = value.power(62)
  _ = timed("x^1000 by a dense divisor", () => power.divide(divisor).quotient)
  series = plane.parse("x^3001").divide(plane.parse("x - 1")).quotient
  _ = timed("x = x + y + 1 in 3,000 powers", () => series.substitute("x", value))
}

fn time_sparse(prime: Int) {
  ring = Ring.new(prime, ["x", "y", "z", "t", "u"])
  f = ring.parse("1 + x + y + 2*z^2 + 3*t^3 + 5*u^5").power(12)
  g = ring.parse("1 + u + t + 2*z^2 + 3*y^3 + 5*x^5").power(12)
  product = multiply_and_divide(f, g, 20)
  transform(product, [
    ("x", "3"),
    ("u", "3"),
    ("x", "x + 1"),
    ("x", "y + 2"),
    ("t", "u + 2"),
    ("z", "x + 2*y + t + 3"),
  ])
}

fn time_wide(prime: Int) {
  ring = numbered_ring(prime, 20)
  var rng = random.new(3)
  f = random_polynomial(ring, 1000, 15, edit rng)
  _ = multiply_and_divide(f, random_polynomial(ring, 1000, 15, edit rng), 15)
}

fn time_power(prime: Int) {
  ring = numbered_ring(prime, 8)
  base = ring.parse("1 + {ring.variables().join(" + ")}")
  power = timed("power", () => base.power(17))
  (text, time) = repeated(() => "{power}")
  report("printing", time, "{text.size.with_commas()} bytes")
  if timed("reading", () => ring.parse(text)) != power { panic("reading didn't undo printing") }

  quadratic = ring.parse("3*x1^2 + x2*x3 + 5*x4*x8 + 2*x6 + 7")
  _ = timed("division by a quadratic", () => power.divide(quadratic).remainder)
  transform(power, [
    ("x1", "3"),
    ("x8", "3"),
    ("x4", "x4 + 1"),
    ("x1", "x2 + 2*x3 + 5"),
    ("x7", "x1 + 2*x7 + x8 + 3"),
  ])
}

// Runs an operation on a million pairs of numbers below 1,000.
fn time_pairs(name: Str, work: fn(Int, Int) -> Polynomial fails Problem) {
  (terms, time) = repeated(() => {
    var total = 0
    for pair in 0..1_000_000 {
      total += work(pair % 1000, (pair + pair / 1000) % 1000).term_count()
    }

    total
  })

  report("a million {name}", time, "{terms.with_commas()} terms")
}

fn time_small(prime: Int) {
  ring = numbered_ring(prime, 8)
  var rng = random.new(4)
  pool = List.filled_by(1000, _ => random_polynomial(ring, rng.between(1, 60), 3, edit rng))
  multiples = List.filled_by(1000, at => pool[at].multiply(pool[999 - at]).subtract(pool[at / 2]))
  time_pairs("products", (a, b) => pool[a].multiply(pool[b]))
  time_pairs("differences", (a, b) => pool[a].subtract(pool[b]))
  time_pairs("divisions", (a, b) => pool[a].divide(pool[b]).remainder)
  time_pairs("divisions of products", (a, _) => multiples[a].divide(pool[a]).remainder)
}

// These aren't what the package was tuned for, and show whether that has cost anything.
fn time_unusual(prime: Int) {
  var rng = random.new(5)
  ring = numbered_ring(prime, 3)
  pool = List.filled_by(1000, _ => random_polynomial(ring, 2, 3, edit rng))
  time_pairs("products of binomials", (a, b) => pool[a].multiply(pool[b]))
  time_pairs("substitutions in binomials", (a, b) => pool[a].substitute("x2", pool[b]))
  time_pairs("binomials, reread", (a, _) => ring.parse("{pool[a]}") catch _ { panic("misprinted") })

  shapes = [
    ("one variable", 1, 5000, 5000),
    ("huge powers", 3, 500, 1 << 50),
    ("200 variables", 200, 300, 1),
  ]
  for (name, variables, terms, highest_power) in shapes {
    f = random_polynomial(numbered_ring(prime, variables), terms, highest_power, edit rng)
    g = random_polynomial(f.ring, terms, 2 * highest_power, edit rng)
    product = timed("product, {name}", () => f.multiply(g))
    _ = timed("division, {name}", () => product.divide(f).quotient)
  }

  dense = numbered_ring(prime, 30).parse("1 + x1 + x9 + x17 + x25").power(14)
  square = timed("product, 4 of 30 variables", () => dense.multiply(dense))
  _ = timed("division, 4 of 30 variables", () => square.divide(dense).quotient)
  base = ring.parse("1 + x1 + x2 + x3 + x1*x2 + x2*x3 + x3^2")
  _ = timed("power whose terms meet", () => base.power(50))
}

fn timed_ideal(name: Str, work: fn() -> Ideal fails Problem | ParseError) -> Ideal {
  (ideal, time) = repeated(work)
  terms = ideal.basis().sum(member => member.term_count())
  report(name, time, "{ideal.basis().size} members, with {terms.with_commas()} terms")
  ideal
}

fn time_systems(prime: Int) {
  for n in [6, 7] {
    system = cyclic(n, prime)
    _ = timed_ideal("basis of cyclic({n})", () => system[0].ring.ideal(system))
  }

  for n in [5, 7, 8] {
    system = katsura(n, prime)
    ideal = timed_ideal("basis of K({n})", () => system[0].ring.ideal(system))
    if n == 8 { continue }
    names = ideal.ring.variables()[..n].map(name => name[..])
    _ = timed_ideal("eliminating all but u{n}", () => ideal.eliminate(names))
  }

  var with_power = katsura(7, prime)
  with_power.push(with_power[0].ring.parse("u0^{prime} - u0"))
  _ = timed_ideal("K(7) with u0^p - u0", () => with_power[0].ring.ideal(with_power))

  ring = numbered_ring(prime, 8)
  power = ring.parse("1 + {ring.variables().join(" + ")}").power(17)
  divisors =
    ["3*x1^2 + x2*x3 + 5*x4*x8 + 7", "x2*x3 - x5 + 2", "x1*x4^2 - x8"].map(text => ring.parse(text))
  _ = timed("division by a list", () => power.divide_by_list(divisors).remainder)
}

// Returns a ring that has one more variable, and one that has the same ones in reverse.
fn other_rings(ring: Ring) -> (Ring, Ring) {
  names = ring.variables().map(name => name[..])
  (Ring.new(ring.prime(), names + ["t"]), Ring.new(ring.prime(), names.reversed()))
}

fn time_moves(prime: Int) {
  ring = numbered_ring(prime, 8)
  power = ring.parse("1 + {ring.variables().join(" + ")}").power(17)
  (wider, reversed) = other_rings(ring)
  _ = timed("a power, with a helper", () => power.move_to(wider))
  _ = timed("a power, reversed", () => power.move_to(reversed))

  system = katsura(8, prime)
  ideal = system[0].ring.ideal(system)
  (with_helper, backward) = other_rings(ideal.ring)
  _ = timed_ideal("K(8), with a helper", () => ideal.move_to(with_helper))
  _ = timed_ideal("K(8), reversed", () => ideal.move_to(backward))
}

fn main() -> u8 {
  names = Env.args()
  chosen = Group.all.filter(group => names.is_empty() or names.any(name => name == group.name))
  if chosen.size < names.size {
    Log.line("usage: bench [{Group.all.map(group => "{group.name}").join("] [")}]")
    return 2
  }

  for group in chosen {
    for prime in primes {
      Console.print("{group.name}, modulo {prime}")
      match group {
        :dense => time_dense(prime)
        :long => time_long(prime)
        :far => time_far(prime)
        :sparse => time_sparse(prime)
        :wide => time_wide(prime)
        :power => time_power(prime)
        :small => time_small(prime)
        :unusual => time_unusual(prime)
        :systems => time_systems(prime)
        :moves => time_moves(prime)
      }
    }
  }

  0
}
