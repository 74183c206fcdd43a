// Checks the memory and the value of dense million-term products whose factors have unlike shapes.

import packed_poly { Ring }
import random
import ../support/boxes { box }
import ../support/memory

const small_prime = 32_003
const large_prime = 9_223_372_036_854_775_783
const point: [Int] = [1_234_567_891, 98_765_432_123, 5_555_555_557, 31_415_926_535]

// The sides of two boxes, and each variable's step.
type Factors { prime: Int, first: [Int; 4], second: [Int; 4], steps: [Int; 4] }

type Case = many_blocks | many_rows

fn Case.factors(self) -> Factors {
  match self {
    // Each term of the second is a block by itself.
    :many_blocks => Factors {
      prime: large_prime,
      first: [371, 66, 1, 1],
      second: [17_779, 1, 1, 1],
      steps: [2, 3, 1, 1],
    }
    // No two terms are neighbors, so each of one factor's has a row in the heap.
    :many_rows => Factors {
      prime: small_prime,
      first: [1, 150, 60, 1],
      second: [60, 150, 1, 1],
      steps: [1001, 1003, 997, 1],
    }
  }
}

fn Factors.check(self) {
  var rng = random.new(1)
  ring = Ring.new(@prime, ["w", "x", "y", "z"])
  (a, b) = (box(ring, @first, @steps, edit rng), box(ring, @second, @steps, edit rng))
  (product, used) = memory.measured_product(a, b)
  if product.evaluate(point) != i128(a.evaluate(point)) * b.evaluate(point) % @prime {
    panic("the product has the wrong value")
  }

  memory.report_dense(used, a, b, product)
}

fn main() {
  if Env.args() is [word] and Case.from_name("{word}") is some(case) {
    return case.factors().check()
  }

  for case in Case.all {
    Console.print(case.name)
    memory.check_in_new_process(4, [case.name])
  }
}
