// A term whose coefficient is zero mustn't make the others cost more, whatever its degree.

import packed_poly { Polynomial, Term }
import random { Rng }
import tasks
import /test/support/moduli { largest_prime }
import ./samples { ring_of }

// The keys of all these variables take 0.25 MB, or 8 MB in the widest fields.
const variables = 1000
const limits = tasks.Limits { memory: 1 << 20 }

fn sum_of_variables(prime: Int) -> Polynomial {
  ring = ring_of(prime, variables)
  ring.parse(ring.variables().join(" + "))
}

fn any_exponent(edit rng: Rng) -> Int { 1 << rng.below(62) }

test "zero terms cost little, wherever they stand in a text and however they're spelled" {
  (prime, seed) = (each(2, 32_003, largest_prime), each(0..10))
  sum = sum_of_variables(prime)
  var rng = random.new(seed), terms = copy sum.ring.variables()
  for _ in 0..seed {
    (first, second) = (any_exponent(edit rng), any_exponent(edit rng))
    var factors: List<Text> = ["x1^{first}", "x2 ^ {second}", "5", "{prime * rng.below(2)}0"]
    rng.shuffle(edit factors)
    terms.insert(rng.below(terms.size + 1), ["", "-"][rng.below(2)] + factors.join("*"))
  }

  text = terms.join(" + ")
  expect tasks.isolated(limits: limits, () => sum.ring.parse(text)) == sum
}

test "zero terms cost little, wherever they stand in a list" {
  (prime, seed) = (each(2, largest_prime), each(0..5))
  sum = sum_of_variables(prime)
  var rng = random.new(seed), terms = sum.terms()
  for _ in 0..seed {
    var exponents = List.filled(variables, 0)
    exponents[rng.below(variables)] = any_exponent(edit rng)
    terms.insert(rng.below(terms.size + 1), Term { coefficient: prime * rng.below(2), exponents })
  }

  expect tasks.isolated(limits: limits, () => sum.ring.polynomial(terms)) == sum
}
