// Makes products of a million terms or more, and checks each one's memory and its value.
//
// A process's peak memory never falls, so every product is kept, and each is judged by how far it
// raised the peak.

import packed_poly { Polynomial, Ring }
import unix { Process }

const prime = 9_223_372_036_854_775_783
const point: [Int] = [1_234_567_891, 98_765_432_123, 5_555_555_557, 31_415_926_535, 27_182_818_284]

fn peak_memory() -> Int {
  :ok(_, _, bytes) = Process.resource_usage() else panic("can't read the peak memory")
  bytes
}

// A process can inherit a high peak from its parent, which would hide a product's memory. So this
// takes up memory until the peak is its own.
fn ballast() -> List<List<u8>> {
  inherited = peak_memory()
  var blocks = List<List<u8>>()
  while peak_memory() == inherited { blocks.push(List.filled(1 << 18, u8(1))) }
  blocks
}

// Returns 1 + step + step^2 + …, with `count` terms.
fn series(ring: Ring, step: Str, count: Int) -> Polynomial {
  ratio = ring.parse(step)
  ratio.power(count).divide(ratio.subtract(ring.constant(1))).quotient
}

fn checked_product(
  name: Str,
  a: Polynomial,
  b: Polynomial,
  terms: Int,
  key_words: Int,
) -> Polynomial {
  before = peak_memory()
  product = a.multiply(b)
  needed = terms * (key_words * 8 + (if a.ring.prime() < 1 << 16 { 2 } else { 8 }))
  extra = peak_memory() - before - needed
  Console.print("{name}: {product.term_count()} terms, and {extra / 1024} KB beyond the result")

  if product.term_count() != terms { panic("the product has the wrong number of terms") }
  if extra < -needed / 2 { panic("the product's memory wasn't measured") }
  if extra > needed / 10 { panic("the product took too much memory") }
  if product.evaluate(point) != i128(a.evaluate(point)) * b.evaluate(point) % a.ring.prime() {
    panic("the product has the wrong value")
  }

  product
}

fn main() {
  held = ballast()
  ring = Ring.new(prime, ["v", "w", "x", "y", "z"])

  // This is just over a power of two, where a list that doubled would waste the most.
  x_series = series(ring, "x", 33).multiply(series(ring, "y", 32))
  z_series = series(ring, "z", 32).multiply(series(ring, "w", 32))
  distinct = checked_product("distinct terms", x_series, z_series, 33 << 15, 1)

  // The long factor has to be widened, and mustn't be copied for that.
  high = ring.parse("v^1000 + 2")
  widened = checked_product("widened", high, distinct, 33 << 16, 2)

  // Four million pairs of terms land on far fewer keys.
  base = ring.parse("1 + v + w + 2*x^2 + 3*y^3 + 5*z^5").power(9)
  mirrored = ring.parse("1 + z + y + 2*x^2 + 3*w^3 + 5*v^5").power(9)
  merged = checked_product("merged terms", base, mirrored, 1_155_540, 1)

  // A small prime's coefficients take two bytes.
  small_ring = Ring.new(32_003, ["v", "w", "x", "y", "z"])
  narrow = checked_product(
    "small prime",
    series(small_ring, "x", 64).multiply(series(small_ring, "y", 32)),
    small_ring.parse("{z_series}"),
    1 << 21,
    1,
  )

  if narrow.divide(small_ring.parse("{z_series}")).quotient.term_count() != 2048
      or distinct.divide(z_series).quotient != x_series
      or widened.divide(high).quotient != distinct
      or merged.divide(mirrored).quotient != base {
    panic("dividing didn't undo multiplying")
  }

  // Using the ballast here keeps it from being freed early.
  Console.print("{held.sum(block => block.size) / 1024} KB of ballast")
}
