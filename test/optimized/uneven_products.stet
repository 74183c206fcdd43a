// Checks the memory and the value of dense million-term products whose factors have unlike shapes.
//
// The arguments give the first seed of those that are drawn at random, and the number of seeds.
// With no arguments, it checks the named cases.

import packed_poly { Ring }
import random { Rng }
import ../support/boxes { box }
import ../support/checks { check_product }
import ../support/memory
import ../support/moduli { largest_prime }
import ../support/seeds { measure_each_seed }

const small_prime = 32_003
const point: [Int] = [1_234_567_891, 98_765_432_123, 5_555_555_557, 31_415_926_535]

// The sides of two boxes, and each variable's step.
type Factors { prime: Int, first: [Int; 4], second: [Int; 4], steps: [Int; 4] }

type Case = many_blocks | many_rows

fn Case.factors(self) -> Factors {
  match self {
    // Each term of the second is a block by itself.
    :many_blocks => Factors {
      prime: largest_prime,
      first: [371, 66, 1, 1],
      second: [17_779, 1, 1, 1],
      steps: [2, 3, 1, 1],
    }
    // No two terms are neighbors, so each of one factor's has a row in the heap.
    :many_rows => Factors {
      prime: small_prime,
      first: [1, 150, 60, 1],
      second: [60, 150, 1, 1],
      steps: [1001, 1003, 997, 1],
    }
  }
}

// Draws boxes until both are long, and their product has just over a million terms.
fn Factors.drawn(seed: Int) -> Factors {
  var rng = random.new(seed)
  prime = [small_prime, largest_prime][rng.below(2)]
  steps = [[1, 1, 1, 1], [2, 3, 2, 3], [101, 53, 97, 13]][rng.below(3)]
  loop {
    (first, second) = (any_sides(edit rng), any_sides(edit rng))
    var terms = 1.0, in_first = 1.0, in_second = 1.0
    for at in 0..4 {
      terms *= F64(first[at] + second[at] - 1)
      in_first *= F64(first[at])
      in_second *= F64(second[at])
    }

    if 1.01e6 < terms < 1.2e6 and min(in_first, in_second) > 6000.0 and in_first * in_second < 4e8 {
      return Factors { prime, first, second, steps }
    }
  }
}

fn any_sides(edit rng: Rng) -> [Int; 4] {
  var sides = [1; 4]
  for edit side in sides {
    bits = rng.below(16) * rng.below(2)
    side = rng.between(1, 1 << bits)
  }

  sides
}

fn Factors.check(self) {
  var rng = random.new(1)
  ring = Ring.new(@prime, ["w", "x", "y", "z"])
  (a, b) = (box(ring, @first, @steps, edit rng), box(ring, @second, @steps, edit rng))
  (product, used) = memory.measured_product(a, b)
  check_product(a, b, product, point)
  memory.report_dense(used, a, b, product)
}

fn main() {
  if Env.args() is [word] and Case.from_name("{word}") is some(case) {
    return case.factors().check()
  }

  if not Env.args().is_empty() {
    return measure_each_seed(seed => Factors.drawn(seed).check())
  }

  for case in Case.all {
    Console.print(case.name)
    memory.check_in_new_process(4, [case.name])
  }
}
