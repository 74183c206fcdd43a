// Makes products of a million terms or more, and checks each one's memory and its value.
//
// Each is made in a process of its own, so it can't use working space that another has freed.

import packed_poly { Polynomial, Ring }
import ./support/checks { check, check_product }
import ./support/memory
import ./support/moduli { largest_prime }

const small_prime = 32_003
const point: [Int] = [1_234_567_891, 98_765_432_123, 5_555_555_557, 31_415_926_535, 27_182_818_284]

// A product may take a tenth more memory than its result, and this many megabytes for its tables.
table Case | prime: Int    | terms: Int | term_bytes: Int | table_megabytes: Int {
  distinct | largest_prime | 33 << 15   | 16              | 0
  widened  | largest_prime | 33 << 16   | 24              | 0
  merged   | largest_prime | 1_155_540  | 16              | 0
  narrow   | small_prime   | 1 << 21    | 10              | 0
  long     | largest_prime | 1_061_208  | 16              | 0
  layered  | small_prime   | 1_080_000  | 10              | 0
  listed   | small_prime   | 1_000_000  | 10              | 0
  folded   | small_prime   | 1_002_500  | 10              | 0
  dense    | small_prime   | 1_080_000  | 10              | 6
}

fn Case.factors(self) -> (Polynomial, Polynomial) {
  ring = Ring.new(@prime, ["v", "w", "x", "y", "z"])
  match self {
    // This is just over a power of two, where a list that doubled would waste the most.
    :distinct => (rectangle(ring, "x", 33, "y"), rectangle(ring, "z", 32, "w"))
    // The long factor has to be widened, and mustn't be copied for that.
    :widened => (
      ring.parse("v^1000 + 2"),
      rectangle(ring, "x", 33, "y").multiply(rectangle(ring, "z", 32, "w")),
    )
    // Four million pairs of terms land on far fewer keys.
    :merged => (
      ring.parse("1 + v + w + 2*x^2 + 3*y^3 + 5*z^5").power(9),
      ring.parse("1 + z + y + 2*x^2 + 3*w^3 + 5*v^5").power(9),
    )
    // A small prime's coefficients take two bytes.
    :narrow => (rectangle(ring, "x", 64, "y"), rectangle(ring, "z", 32, "w"))
    // The result is hardly longer than its long factor.
    :long => (cube(ring, 100), cube(ring, 3))
    // A long factor's buffers count for most when the result's terms are small.
    :layered => (cube(ring, 60), series(ring, "w", 5))
    // Terms that are given in order are kept in one long page.
    :listed => (ring.polynomial(cube(ring, 100).terms()), ring.parse("3*v"))
    // Substituting a number leaves thousands of short pages.
    :folded => (
      series(ring, "x", 50)
        .multiply(series(ring, "y", 50))
        .multiply(series(ring, "z", 400))
        .substitute("w", ring.constant(2)),
      ring.parse("z + 1"),
    )
    // These nearly fill the room that tiles are allowed.
    :dense => (
      series(ring, "y", 64).multiply(rectangle(ring, "z", 64, "x")),
      series(ring, "y", 12).multiply(series(ring, "z", 12)).multiply(series(ring, "w", 6)),
    )
  }
}

// Returns every product of `count` powers of one variable and 32 of another.
fn rectangle(ring: Ring, first: Str, count: Int, second: Str) -> Polynomial {
  series(ring, first, count).multiply(series(ring, second, 32))
}

fn cube(ring: Ring, side: Int) -> Polynomial {
  series(ring, "x", side).multiply(series(ring, "y", side)).multiply(series(ring, "z", side))
}

// Returns 1 + step + step^2 + …, with `count` terms.
fn series(ring: Ring, step: Str, count: Int) -> Polynomial {
  ratio = ring.parse(step)
  ratio.power(count).divide(ratio.subtract(ring.constant(1))).quotient
}

fn Case.check(self) {
  (a, b) = @factors()
  (product, used) = memory.measured_product(a, b)
  check(product.term_count() == @terms, "the number of terms")
  check_product(a, b, product, point)
  check(product.divide(a).quotient == b and product.divide(b).quotient == a, "a division")

  needed = @terms * @term_bytes
  memory.report(used, needed, -needed / 50, needed / 10 + (@table_megabytes << 20))
}

fn main() {
  if Env.args() is [name] {
    return (Case.from_name("{name}") else panic("there's no such case")).check()
  }

  for case in Case.all {
    for cores in [1, 2, 4] {
      Console.print("{case.name}, with STET_CORES={cores}")
      memory.check_in_new_process(cores, [case.name])
    }
  }
}
