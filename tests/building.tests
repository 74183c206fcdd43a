import packed_poly { Problem, Ring, Term }

test "a ring needs a prime" {
  n = each(Int.min_value(), -7, 0, 1, 4, 561, Int.max_value())
  expect Ring.new(n, ["x"]) fails :not_prime(n)
}

test "a ring's names have to be distinct, and unlike numbers and operators" {
  expect Ring.new(7, ["x_1", "α", "Rate2"]).variables() == ["x_1", "α", "Rate2"]
  expect Ring.new(7, ["x", "y", "x"]) fails :repeated_name("x")
  expect Ring.new(7, [each("", "2x", "x y", "x^2", "-")]) fails :bad_name(_)
}

test "terms are reduced, combined and put in order" {
  ring = Ring.new(101, ["x", "y"])
  f = ring.polynomial([
    Term { coefficient: 102, exponents: [0, 0] },
    Term { coefficient: -1, exponents: [0, 2] },
    Term { coefficient: 1, exponents: [1, 0] },
    Term { coefficient: 3, exponents: [1, 1] },
    Term { coefficient: 100, exponents: [1, 0] },
  ])

  expect "{f}" == "3*x*y - y^2 + 1"
  expect f.term_count() == 3 and f.degree() == 2 and f.ring.prime() == 101
  expect f.term(1) == Term { coefficient: 100, exponents: [0, 2] }
  expect f.term(-1) is none and f.term(3) is none
  expect ring.polynomial(f.terms()) == f
}

test "constants and variables" {
  ring = Ring.new(7, ["x", "y"])
  expect ring.constant(14).is_zero() and ring.constant(0).degree() is none
  expect "{ring.constant(0)}, {ring.constant(6)}, {ring.variable("y")}" == "0, -1, y"
  expect ring.variable("z") fails :unknown_variable("z")
  expect "{Ring.new(2, []).constant(3)}" == "1"
}

test "polynomials of different rings aren't equal" {
  x = Ring.new(7, ["x", "y"]).variable("x")
  expect x == Ring.new(7, ["x", "y"]).variable("x")
  expect x != Ring.new(11, ["x", "y"]).variable("x") and x != Ring.new(7, ["x", "z"]).variable("x")
}

test "bad exponents are refused" {
  ring = Ring.new(7, ["x", "y"])
  expect ring.polynomial([Term { coefficient: 1, exponents: [1] }]) fails :not_one_per_variable
  expect ring.polynomial([Term { coefficient: 1, exponents: [2, -1] }]) fails :negative_exponent
  too_high = Term { coefficient: 1, exponents: [Int.max_value(), 1] }
  expect ring.polynomial([too_high]) fails :degree_too_large
}

test "a problem says what was wrong" {
  expect "{Problem.not_prime(6)}" == "6 isn't a prime"
  expect "{Problem.bad_name("2x")}" == `"2x" can't be a variable's name`
  expect "{Problem.unknown_variable("z")}" == "the ring has no variable named z"
  expect "{Problem.degree_too_large}" == "a term's total degree would be over 2^63 - 1"
}
