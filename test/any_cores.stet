// Checks that the number of cores makes no difference to an answer. Each calculation is large
// enough to be shared out, and between them they use every parallel loop in the package.

import cores
import packed_poly { Polynomial, Ring }
import ./support/moduli { largest_prime }
import ./support/rerun
import ./support/systems { katsura }

// Prints a hash of an answer's text, for the runs to be compared by.
fn report(what: Str, answer: Polynomial) {
  var hash: u64 = 0
  for byte in "{answer}".bytes { hash = (hash ^ byte) *% 0x100_0000_01b3 }
  Console.print("{what}, modulo {answer.ring.prime()}: {answer.term_count()} terms, {hash}")
}

fn report_division(what: Str, dividend: Polynomial, divisor: Polynomial) {
  division = dividend.divide(divisor)
  report("{what} quotient", division.quotient)
  report("{what} remainder", division.remainder)
}

fn calculate(prime: Int) {
  ring = Ring.new(prime, ["v", "w", "x", "y", "z"])
  long = ring.parse("1 + 2*v - w + 3*x + y + 5*z").power(24)
  report("a power", long)
  report("its text", ring.parse("{long}"))
  report("its value", ring.constant(long.evaluate([2, 3, 5, 7, 11])))
  report("a sum", long.scale(3).add(long.derivative("x")))
  for text in ["3", "2*y", "x + y + 1"] {
    report("x = {text}", long.substitute("x", ring.parse(text)))
  }

  for names in ["v w t x y z", "z y x w v"] {
    report("a move to {names}", long.move_to(Ring.new(prime, names.words().list())))
  }

  high = ring.parse("v^1000000 - 2*z")
  report("narrowing", long.add(high).subtract(high))
  report("a widened product", long.multiply(high))

  dense = ring.parse("1 + 12345678901*x + y + z").power(20)
  sparse = ring.parse("1 + v^3001 + w^7*y + 2*x^2 + 3*y^3001*z + 5*z^5").power(7)
  for (what, factor) in [("a dense", dense), ("a sparse", sparse)] {
    product = factor.multiply(factor.derivative("y"))
    report("{what} product", product)
    report_division(what, product.add(ring.parse("1 + w + y + z").power(30)), factor)
  }

  series = ring.parse("v^40000").divide(ring.parse("v - 3")).quotient
  short = ring.parse("v + 2").power(600)
  report("a product of strips", series.multiply(short))
  report_division("a long dense", series, short.power(2))

  far = dense.multiply(ring.parse("v^100000*y^100000 + 1")).add(ring.parse("w^7 + z^90000"))
  scattered = far.multiply(far)
  report("a product of clusters", scattered)
  report_division("a scattered", scattered, far)
  report_division("one term's", ring.parse("x^300"), ring.parse("x + y + 1").power(20))

  system = katsura(5, prime)
  ideal = system[0].ring.ideal(system)
  for member in ideal.basis() { report("a basis", member) }
  for member in ideal.eliminate(["u1", "u3", "u4"]).basis() { report("an elimination", member) }
}

fn main() {
  if Env.args() is [count] {
    if count.to_int() != cores.count() { panic("the number of cores wasn't set") }
    for prime in [32_003, largest_prime] { calculate(prime) }
    return
  }

  expected = rerun.on_cores(1, ["1"])
  for count in [2, 3, 4, 16] {
    answers = rerun.on_cores(count, ["{count}"])
    if answers == expected { continue }
    Console.print("On one core:\n{expected}\nOn {count}:\n{answers}")
    panic("an answer depends on the number of cores")
  }
}
