// Checks the memory and the value of million-term products whose shapes are drawn at random. Each
// has a long factor that fills a box of exponents, and a short one that may overlap with it.
//
// The arguments may give the first seed, and the number of seeds.

import packed_poly { Polynomial, Ring, Term }
import random { Rng }
import ./support/checks { check_product }
import ./support/memory
import ./support/moduli { largest_prime }
import ./support/seeds { given_seeds }

const fewest_terms = 1_000_000
const point: [Int] = [1_234_567_891, 98_765_432_123, 5_555_555_557, 31_415_926_535]
const cores = 4

// A product counts as dense here if it has this many pairs of terms for each term of its result,
// and neither factor is very short.
const dense_pairs = 4
const shortest_dense = 32

// Returns every term whose exponents are below these sides, in steps.
fn box(ring: Ring, sides: [Int], step: Int, edit rng: Rng) -> Polynomial {
  var product = ring.constant(1)
  for variable, side in sides {
    series = ring.polynomial(List.filled_by(side, n => Term {
      coefficient: rng.between(1, ring.prime() - 1),
      exponents: List.filled_by(sides.size, at => if at == variable { n * step } else { 0 }),
    }))

    product = product.multiply(series)
  }

  product
}

// Returns an equal polynomial, whose pages may be of other sizes.
fn remade(f: Polynomial, edit rng: Rng) -> Polynomial {
  match rng.below(4) {
    0 => f.ring.polynomial(f.terms())
    1 => f.ring.parse("{f}")
    2 => substituted(f)
    else => f
  }
}

// No long factor has w in it.
fn substituted(f: Polynomial) -> Polynomial { f.substitute("w", f.ring.constant(2)) }

// Returns a box of any length that's long in z, and a factor that takes it to a million terms. It
// has many degrees, so substituting a number in it leaves many short pages.
fn thin_factors(ring: Ring, edit rng: Rng) -> (Polynomial, Polynomial) {
  (x, z) = (rng.between(16, 64), rng.between(500, 1800))
  y = max(1, [fewest_terms + x * z, 1 << 19, 1 << 17, 1 << 15][rng.below(4)] / (x * z))
  (w, overlap) = (fewest_terms.ceil_div(x * y * z), rng.between(2, 5))
  (box(ring, [1, x, y, z], 1, edit rng), box(ring, [w, 1, 1, overlap], 1, edit rng))
}

// The first three say what the short factor is.
type Kind = sum | term | long_sum | thin

fn Kind.factors(self, edit rng: Rng) -> (Polynomial, Polynomial) {
  ring = Ring.new([32_003, largest_prime][rng.below(2)], ["w", "x", "y", "z"])
  step = [1, 1, 3, 1001, 1 << 40][rng.below(5)]
  (side, overlap) = match self {
    :sum => ([100, 100, 80, 60, 50, 32][rng.below(6)], rng.between(1, 3))
    :term => (100, 1)
    :long_sum => (rng.between(10, 25), 1)
    :thin => return thin_factors(ring, edit rng)
  }

  long = box(ring, [1, side, side, side], step, edit rng)
  short = box(ring, [fewest_terms.ceil_div(side.pow(3)), overlap, overlap, overlap], step, edit rng)
  (long, short)
}

fn Kind.check(self, seed: Int) {
  var rng = random.new(seed)
  (long, short) = @factors(edit rng)
  paged = if self is :thin { substituted(long) } else { remade(long, edit rng) }
  (product, used) = memory.measured_product(paged, short)
  needed = product.term_count() * memory.term_bytes(product)
  is_dense = short.term_count() >= shortest_dense
    and long.term_count() * short.term_count() >= dense_pairs * product.term_count()
  besides = if is_dense { memory.dense_allowance(long, short, product) } else { 0 }
  memory.report(used, needed, -needed / 10, needed / 10 + besides)
  check_product(long, short, product, point)
}

fn main() {
  if Env.args() is [name, seed] and Kind.from_name("{name}") is some(kind) {
    return kind.check(seed.to_int() else panic("a seed isn't a number"))
  }

  for seed in given_seeds(12) {
    for kind in Kind.all {
      Console.print("{kind.name} {seed}")
      memory.check_in_new_process(cores, [kind.name, "{seed}"])
    }
  }
}
