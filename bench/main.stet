// Times each operation on large polynomials. The two products are the usual benchmarks, by Fateman
// and by Monagan and Pearce.
//
// The argument is the number of variables in the ring, which is 5 by default. Only five are used,
// and the others just make the keys longer.

import packed_poly { Polynomial, Ring }

const prime = 9_223_372_036_854_775_783

fn timed(name: Str, work: fn() -> Polynomial fails packed_poly.Problem) -> Polynomial {
  start = Clock.monotonic()
  answer = work()
  elapsed = "{(Clock.monotonic() - start).ms()}"
  Console.print(
    "{name.pad_end(22)}{elapsed.pad_start(6)} ms  {answer.term_count().with_commas()} terms"
  )
  answer
}

fn multiply_and_divide(name: Str, f: Polynomial, g: Polynomial) -> Polynomial {
  product = timed("{name} product", () => f.multiply(g))
  quotient = timed("{name} quotient", () => product.divide(g).quotient)
  if quotient != f { panic("dividing didn't undo multiplying") }
  product
}

fn variable_count() -> Size? {
  match Env.args() {
    [] => 5
    [word] if word.to_int() is some(count) and count >= 5 => Size.of(count)
    else => none
  }
}

fn main() -> u8 {
  count = variable_count() else {
    Log.line("usage: bench [VARIABLES], with at least 5 variables")
    return 2
  }

  names = List.filled_by(count, at => "x{at}")
  ring = Ring.new(prime, names.map(name => name[..]))

  base = ring.parse("1 + x0 + x1 + x2 + x3")
  dense = timed("power", () => base.power(20))
  _ = multiply_and_divide("dense", dense, dense.add(ring.constant(1)))

  f = ring.parse("1 + x0 + x1 + 2*x2^2 + 3*x3^3 + 5*x4^5").power(12)
  g = ring.parse("1 + x4 + x3 + 2*x2^2 + 3*x1^3 + 5*x0^5").power(12)
  large = multiply_and_divide("sparse", f, g)

  derivative = timed("derivative", () => large.derivative("x2"))
  _ = timed("sum", () => large.add(derivative))
  high = ring.parse("x0^1000000 + x1")
  _ = timed("widening product", () => large.multiply(high))
  _ = timed("value", () => ring.constant(large.evaluate(List.filled_by(count, at => at + 2))))
  _ = timed("x0 = 3", () => large.substitute("x0", ring.constant(3)))
  shifted = ring.parse("x0 + 1")
  _ = timed("x0 = x0 + 1", () => large.substitute("x0", shifted))
  0
}
