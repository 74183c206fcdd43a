// High powers in systems that have finitely many solutions.

import packed_poly { Ring }
import tasks
import /test/support/systems { katsura }
import ./ideals { ideal_of }

// A test counts steps for its CPU time, so this doesn't depend on the machine.
const limits = tasks.Limits { cpu: :total(10s), memory: 200 << 20 }

test "the normal form of a high power in Katsura's system is quick" {
  system = katsura(7, 101)
  (ideal, power) = (system[0].ring.ideal(system), system[0].ring.parse("u7^101"))
  form = tasks.isolated(limits: limits, () => ideal.normal_form(power))
  expect form.term_count() == 127 and form.evaluate([1, 2, 3, 4, 5, 6, 7, 8]) == 16
  expect "{form}".starts_with("-24*u7^7 + 8*u6^6 - 9*u6^5*u7 ")
}

test "the normal form of a power with 19 digits is quick" {
  ring = Ring.new(101, ["x", "y"])
  (ideal, power) = (ideal_of(ring, "x^2 + y^2 - 5, x*y - 2"), ring.parse("x^1000000000000000003"))
  expect tasks.isolated(limits: limits, () => "{ideal.normal_form(power)}") == "5*x - 2*y"
  expect tasks.isolated(limits: limits, () => ideal.contains(power.subtract(ring.parse("x^3"))))
}
