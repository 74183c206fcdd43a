// The thresholds are left out here, so that short divisions go by clusters too.

import packed_poly { Ring }
import ../tests/model { Model }
import ../tests/packing { packed, unpacked }
import ../tests/samples { Sampler }

// Returns the part of the quotient that's found, and what's left.
fn guessed(dividend: Model, divisor: Model, variables: Size) -> (Model, Model)? {
  (a, b, prime) = (packed(dividend, variables), packed(divisor, variables), u64(dividend.prime))
  parts = clusters_of(b, b.size) else panic("every cluster has a term")
  (found, rest) = try find_with(a, b, parts, a.size, 0, prime)
  (unpacked(found, dividend.prime), unpacked(rest, dividend.prime))
}

test "whatever is guessed, its product and what's left add up to the dividend" (seed: Int) {
  var sampler = Sampler.crowded(seed)
  reach = if sampler.point()[0] % 2 == 0 { 40 } else { 1 << 36 }
  (quotient, divisor) = (sampler.scattered(reach), sampler.scattered(reach))
  if quotient.is_zero() or divisor.is_zero() { return }

  dividend = quotient.multiply(divisor).add(sampler.sum_of(each(0, 3), reach / 2).model)
  if dividend.is_zero() { return }
  (found, rest) = guessed(dividend, divisor, sampler.ring.variables().size) else return
  expect found.multiply(divisor).add(rest) == dividend
}

// Returns (x + y + z + 1)^6 times one text, plus another.
fn dense(factor: Str, strays: Str) -> Model {
  ring = Ring.new(101, ["x", "y", "z"])
  f = ring.parse("x + y + z + 1").power(6).multiply(ring.parse(factor)).add(ring.parse(strays))
  Model.of(101, f.terms())
}

test "the guess is the whole quotient if the divisor's clusters are nearer than that is wide" {
  quotient = dense("x^500 + x^494 + x^488 + x^482 + x^476", "0")
  divisor = dense("x^20", "1")
  expect guessed(quotient.multiply(divisor), divisor, 3) == (quotient, Model { prime: 101 })
}

test "the guess is the whole quotient of an exact division, wherever the clusters are" {
  quotient = dense(each("x^900*y^900*z^900", "y^900 + 1", "x^3*z^900"), "0")
  (factor, strays) =
    each(("1", "0"), ("x^200*y^200", "1"), ("1", "x^101 + y^101"), ("z^200 + 1", "0"))
  divisor = dense(factor, strays)
  expect guessed(quotient.multiply(divisor), divisor, 3) == (quotient, Model { prime: 101 })
}
