// Moves a large basis and a million terms to other rings, within limits on their CPU time.

import ../support/checks { check }
import ../support/moduli { largest_prime }
import ../support/systems { katsura }
import ../support/texts { listed, ring_with }
import ../support/timing { cpu_time, timed }

fn check_basis() {
  system = katsura(8, 32_003)
  start = cpu_time()
  ideal = system[0].ring.ideal(system)
  limit = (cpu_time() - start) / 4
  check(ideal.basis().size == 256, "the number of members")
  check(ideal.basis().sum(member => member.term_count()) == 47_468, "the number of terms")

  ring = ring_with("{ideal.ring.variables().join(" ")} t", 32_003)
  there = timed("move of K(8)", limit, () => ideal.move_to(ring))
  check(there.ring == ring and listed(there) == listed(ideal), "the moved basis")
  check(timed("move back", limit, () => there.move_to(ideal.ring)) == ideal, "the move back")
}

fn check_power(sum: Str, prime: Int, names: Str, limit: Duration) {
  power = ring_with("x1 x2 x3 x4 x5 x6 x7 x8", prime).parse(sum).power(17)
  check(power.term_count() == 1_081_575, "the power")

  ring = ring_with(names, prime)
  there = timed("move to ({names})", limit, () => power.move_to(ring))
  check(there == ring.parse(sum).power(17), "the moved power")
  check(timed("move back", limit, () => there.move_to(power.ring)) == power, "the move back")
}

fn main() {
  check_basis()
  check_power(
    "1 + x1 + x2 + x3 + x4 + x5 + x6 + x7 + x8",
    32_003,
    "x1 x2 x3 x4 x5 x6 x7 x8 t",
    500ms,
  )

  // With these coefficients, no two variables can be mixed up unseen.
  sum = "1 + x1 + 2*x2 + 3*x3 + 4*x4 + 5*x5 + 6*x6 + 7*x7 + 8*x8"
  for prime in [32_003, largest_prime] {
    check_power(sum, prime, "s x1 x2 x3 x4 t x5 x6 x7 x8", 500ms)
    check_power(sum, prime, "x8 x7 x6 x5 t x4 x3 x2 x1", 3s)
  }
}
