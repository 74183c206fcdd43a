// Checks every coefficient of some long dense products, and their memory. It also times making each
// one, and dividing it back.

import packed_poly { Polynomial, Ring, Term }
import tasks
import ../support/memory
import ../support/moduli { largest_prime }
import ../support/timing { timed }

const small_prime = 32_003

// This is five seconds of four cores.
const most_cpu = 20s

// Each factor is the sum of all the terms whose exponents are below its side.
table Case | variables: Int | long_side: Int | short_side: Int {
  square   | 1              | 66_000         | 66_000
  million  | 1              | 1_000_000      | 2000
  boxes    | 2              | 363            | 100
}

// A term's coefficient is the product of its exponents' weights.
fn Case.box(self, prime: Int, side: Int, weight: fn(Int) -> Int) -> Polynomial {
  ring = Ring.new(prime, ["x", "y"][..@variables])
  ring.polynomial(List.filled_by(side.pow(@variables), n => {
    exponents = List.filled_by(@variables, at => n / side.pow(at) % side)
    var coefficient = 1
    for exponent in exponents { coefficient *= weight(exponent) }
    Term { coefficient, exponents }
  }))
}

fn Case.factors(self, prime: Int) -> (Polynomial, Polynomial) {
  (@box(prime, @long_side, _ => 1), @box(prime, @short_side, _ => 1))
}

fn Case.check(self, prime: Int) {
  (m, n) = (@long_side, @short_side)
  (long, short) = @factors(prime)
  product = timed("product", most_cpu, () => long.multiply(short))
  if product != @box(prime, m + n - 1, k => min(min(k + 1, m + n - 1 - k), min(m, n))) {
    panic("the product is wrong")
  }

  division = timed("division", most_cpu, () => product.divide(short))
  if division.quotient != long or not division.remainder.is_zero() {
    panic("dividing didn't undo multiplying")
  }

  if self is not :square { return }
  listed = timed("division by a list of one", most_cpu, () => product.divide_by_list([short]))
  if listed.quotients != [long] or not listed.remainder.is_zero() { panic("the list differs") }
}

fn measure(prime: Int) {
  // Large coefficients need the most tables.
  (long, short) = Case.million.factors(prime)
  (product, used) = memory.measured_product(long.scale(prime / 3), short.scale(prime / 3))
  needed = product.term_count() * (if prime == small_prime { 10 } else { 16 })
  memory.report(used, needed, -needed / 10, needed / 10 + (6 << 20))
}

fn main() {
  if Env.args() is [prime] {
    return measure(prime.to_int() else panic("that isn't a number"))
  }

  for prime in [small_prime, largest_prime] {
    for case in Case.all {
      Console.print("{case.name}, modulo {prime}")
      case.check(prime)
    }

    for cores in [1, 2, 4] {
      Console.print("million, with STET_CORES={cores}")
      memory.check_in_new_process(cores, ["{prime}"])
    }
  }
}
