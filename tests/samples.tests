// Random polynomials that are likely to share terms, to cancel, and to outgrow their fields.

import packed_poly { Polynomial, Ring, Term }
import random
import /test/support/moduli { largest_prime }
import ./model { Model }

const primes: [Int] = [2, 3, 7, 65_521, 65_537, 4_294_967_311, largest_prime]
const variable_counts: [Int] = [0, 1, 2, 2, 3, 3, 4, 6, 9, 17, 40]
const field_widths: [Int] = [4, 5, 6, 7, 8, 9, 10, 12, 16, 21, 32, 56]

pub data Sample { polynomial: Polynomial, model: Model }

// Each variable's exponents are small multiples of its step. A step of 0 leaves a variable unused.
pub type Sampler { pub readonly ring: Ring, rng: random.Rng, pub readonly steps: List<Int> }

pub fn ring_of(prime: Int, variables: Size) -> Ring {
  names = List.filled_by(variables, at => "x{at}")
  Ring.new(prime, names.map(name => name[..]))
}

pub fn Sampler.new(seed: Int) -> Sampler {
  var rng = random.new(seed)
  prime = primes[rng.below(primes.size)]
  variables = variable_counts[rng.below(variable_counts.size)]

  // A few large steps add up to about as much as some field can hold.
  capacity = (1 << (field_widths[rng.below(field_widths.size)] - 1)) - 1
  steps = List.filled_by(variables, _ => {
    if rng.below(variables) >= 4 { return 0 }
    if rng.chance(0.5) { 1 } else { capacity / rng.between(2, 7) + rng.below(2) }
  })

  Sampler { ring: ring_of(prime, variables), rng, steps }
}

pub fn Sampler.with_steps(prime: Int, steps: [Int]) -> Sampler {
  Sampler { ring: ring_of(prime, steps.size), rng: random.new(steps.size), steps }
}

// Returns a polynomial with at most `most_terms` terms.
pub fn Sampler.next(edit self, most_terms: Int) -> Sample {
  highest = @rng.between(1, 3)
  count = @rng.between(0, most_terms)
  @sum_of(count, highest)
}

// Returns a sum of `count` terms, whose exponents are at most `highest` times their steps.
pub fn Sampler.sum_of(edit self, count: Int, highest: Int) -> Sample {
  var terms = List<Term>()
  for _ in 0..count {
    exponents = List.filled_by(@steps.size, at => @steps[at] * @rng.between(0, highest))
    coefficient = if @rng.chance(0.5) { @rng.between(-2, 2) } else { Int.wrap(@rng.next()) }
    terms.push(Term { coefficient, exponents })
  }

  Sample { polynomial: @ring.polynomial(terms), model: Model.of(@ring.prime(), terms) }
}

// Returns a number for each variable.
pub fn Sampler.point(edit self) -> List<Int> {
  List.filled_by(@steps.size, _ => Int.wrap(@rng.next()))
}

// Uses up to five of the ring's variables, in steps that are mostly 1.
pub fn Sampler.crowded(seed: Int) -> Sampler {
  var rng = random.new(seed)
  prime = primes[rng.below(primes.size)]
  var steps = List.filled(max(1, variable_counts[rng.below(variable_counts.size)]), 0)
  for _ in 0..rng.between(1, 5) {
    steps[rng.below(steps.size)] = if rng.chance(0.8) { 1 } else { [2, 4, 1 << 20][rng.below(3)] }
  }

  Sampler { ring: ring_of(prime, steps.size), rng, steps }
}

// Returns a sum of `count` terms, which don't have many more exponents than that to choose from.
pub fn Sampler.crowd(edit self, count: Int) -> Sample {
  var highest = 1
  while (highest + 1).pow(@steps.count(step => step > 0)) < 3 * count { highest += 1 }
  @sum_of(count, highest)
}

// Returns a few copies of a crowd, which may be far apart or overlap, and some stray terms. They're
// up to `reach` steps from the constant term.
pub fn Sampler.scattered(edit self, reach: Int) -> Model {
  copies = @crowd(20).model.multiply(@sum_of(2, reach).model)
  copies.add(@sum_of(4, reach).model)
}

// Uses up to three of the ring's variables, so that the model can work out a basis. They all have
// the same step, which may be so large that the fields have to widen along the way.
pub fn Sampler.for_systems(seed: Int) -> Sampler {
  var rng = random.new(seed)
  prime = primes[rng.below(primes.size)]
  var steps = List.filled(max(3, variable_counts[rng.below(variable_counts.size)]), 0)
  capacity = (1 << (field_widths[rng.below(field_widths.size)] - 1)) - 1
  step = if rng.chance(0.3) { 1 } else { capacity / rng.between(3, 6) }
  for _ in 0..3 { steps[rng.below(steps.size)] = step }
  Sampler { ring: ring_of(prime, steps.size), rng, steps }
}

// Returns a few short polynomials, which may be zero.
pub fn Sampler.system(edit self) -> List<Sample> {
  var samples = List<Sample>()
  for _ in 0..@rng.between(2, 3) {
    (count, highest) = (@rng.between(2, 3), @rng.between(1, 2))
    samples.push(@sum_of(count, highest))
  }

  samples
}
