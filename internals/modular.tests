import /test/support/moduli { largest_prime }

test "is_prime agrees with trial division" {
  for n in 2..3000 {
    expect is_prime(u64(n)) == every factor in 2..=n.isqrt() { n % factor != 0 }
  }
}

test is_prime {
  2_147_483_647             => true
  2_305_843_009_213_693_951 => true
  largest_prime             => true
  9_223_372_036_854_775_807 => false
  // These pass the test for the first four, seven and nine primes.
  3_215_031_751             => false
  341_550_071_728_321       => false
  3_825_123_056_546_413_051 => false
}

test "a power is repeated multiplication" (seed: u64, exponent: u8, modulus: Modulus) {
  base = seed % modulus
  var expected: i128 = 1
  for _ in 0..exponent { expected = expected * base % modulus }
  expect power(base, exponent, modulus) == expected
}

test "a number times its inverse is 1" (seed: u64) {
  prime: Modulus = each(2, 3, 65_537, largest_prime)
  a = seed % (prime - 1) + 1
  expect multiply(a, inverse(a, prime), prime) == 1
}

test "a long sum of the largest products doesn't overflow" {
  var sum: i128 = 0
  for _ in 0..1000 {
    sum = subtract_product(sum, largest_prime - 1, largest_prime - 1, largest_prime)
  }

  expect reduce(sum, largest_prime) == largest_prime - 1000
}

test residue {
  -1, 7              => 6
  14, 7              => 0
  Int.min_value(), 7 => 6
}

test "a factor multiplies any word" (seed: u64, n: u64, modulus: Modulus) {
  value = each(seed % modulus, modulus - 1)
  expect Factor.new(value, modulus).times(n, modulus) == i128(n % modulus) * value % modulus
}
