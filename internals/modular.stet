// Arithmetic modulo a number below 2^63, which is where coefficients live.

pub type Modulus = u64 where 2 <= it < 1 << 63

pub inline fn add(a: u64, b: u64, modulus: Modulus) -> u64 {
  require a < modulus, b < modulus
  claim result == (a + b) % modulus

  below(a + b, modulus)
}

// Subtracts the modulus if it can, with no branch. A difference that wraps is larger than n.
inline fn below(n: u64, modulus: Modulus) -> u64 { min(n, n -% modulus) }

pub fn negate(a: u64, modulus: Modulus) -> u64 {
  require a < modulus
  claim result < modulus and (a + result) % modulus == 0

  if a == 0 { 0 } else { modulus - a }
}

pub inline fn multiply(a: u64, b: u64, modulus: Modulus) -> u64 {
  require a < modulus, b < modulus
  claim result == a * b % modulus

  reduce(i128(a) * b, modulus)
}

// A number that's ready to multiply many others with no division, by Shoup's method. `share` is its
// ratio to the modulus, in units of 2^-64.
pub type Factor { pub readonly value: u64, share: u64 }

pub inline fn Factor.new(value: u64, modulus: Modulus) -> Factor {
  require value < modulus
  claim result.value == value and result.is_for(modulus)

  Factor { value, share: value.div_wide(0, modulus).0 }
}

// The estimated quotient is at most 1 too small. So what's left is below 2^64, and only the low
// words of the two products are needed.
pub inline fn Factor.times(self, n: u64, modulus: Modulus) -> u64 {
  claim if @is_for(modulus) { result == n * @value % modulus }

  estimate = n.mul_high(@share)
  rest = (n *% @value) -% (estimate *% modulus)
  prove if @is_for(modulus) { 0 <= n * @value - estimate * modulus < 2 * modulus } by {
    estimate_is_close(self, n, estimate, modulus)
  }

  prove if @is_for(modulus) { rest == n * @value - estimate * modulus }

  below(rest, modulus)
}

pub spec fn Factor.is_for(self, modulus: Modulus) -> Bool {
  0 <= @value * (1 << 64) - @share * modulus < modulus
}

proof fn estimate_is_close(factor: Factor, n: u64, estimate: u64, modulus: Modulus) {
  require 0 <= n * factor.share - estimate * (1 << 64) < 1 << 64
  claim if factor.is_for(modulus) { 0 <= n * factor.value - estimate * modulus < 2 * modulus }

  if factor.is_for(modulus) {
    // These are what was lost by rounding down the share, and then the estimate.
    first = factor.value * (1 << 64) - factor.share * modulus
    second = n * factor.share - estimate * (1 << 64)

    // Those two losses make up all of what's left, and each is worth less than one modulus.
    prove (n * factor.value - estimate * modulus) * (1 << 64) == n * first + second * modulus
    prove 0 <= n * first <= (1 << 64) * modulus
    prove 0 <= second * modulus < (1 << 64) * modulus
  }
}

// Subtracts a * b from a running sum without dividing, so that a long sum needs only one `reduce`.
// The sum is kept below modulus * 2^64, and only its sign has to be tested for that.
pub inline fn subtract_product(sum: i128, a: Int, b: Int, modulus: Modulus) -> i128 {
  claim if 0 <= sum < modulus * (1 << 64) and 0 <= a <= modulus and 0 <= b < modulus {
    0 <= result < modulus * (1 << 64) and (result + a * b) % modulus == sum % modulus
  }

  total = sum - i128(a) * b
  total + (i128((Int(total >> 64) >> 63) & Int(modulus)) << 64)
}

pub inline fn reduce(sum: i128, modulus: Modulus) -> u64 {
  require 0 <= (sum >> 64) < modulus
  claim result == sum % modulus

  u64(sum >> 64).div_wide(u64.wrap(sum), modulus).1
}

pub inline fn nearest_to_zero(a: u64, modulus: Modulus) -> Int {
  require a < modulus
  claim (result - a) % modulus == 0 and 2 * result.abs() <= modulus

  Int(a) - Int(modulus) * Int(a > modulus / 2)
}

// Returns the residue of any Int, so -1 becomes modulus - 1.
pub fn residue(n: Int, modulus: Modulus) -> u64 {
  claim result < modulus and (n - result) % modulus == 0

  u64(n.floor_mod(Int(modulus)))
}

// Anything to the power 0 is 1, including 0.
pub fn power(base: u64, exponent: u64, modulus: Modulus) -> u64 {
  require base < modulus, exponent < 1 << 63
  claim never panics
  claim result < modulus
  claim result == Int(base).power(Int(exponent)) % modulus

  var answer: u64 = 1
  for bit in reverse 0..exponent.bit_width() {
    invariant answer == Int(base).power(Int(exponent >> bit)) % modulus

    prove exponent >> bit == 2 * (exponent >> (bit + 1)) + ((exponent >> bit) & 1)
    proof squaring_doubles_the_exponent(Int(base), Int(exponent >> (bit + 1)), Int(modulus))
    answer = multiply(answer, answer, modulus)
    if ((exponent >> bit) & 1) == 1 { answer = multiply(answer, base, modulus) }
  }

  answer
}

proof fn squaring_doubles_the_exponent(base: Int, half: Int, modulus: Int) {
  require base >= 0, half >= 0, modulus > 0
  claim base.power(2 * half) % modulus
    == (base.power(half) % modulus) * (base.power(half) % modulus) % modulus
  claim base.power(2 * half + 1) % modulus == (base.power(2 * half) % modulus) * base % modulus
}

// Returns the first `count` powers, from the power 0.
pub fn powers(base: u64, count: Size, modulus: Modulus) -> List<u64> {
  claim result.size == count

  factor = Factor.new(base, modulus)
  var all = List.filled(count, u64(1))
  for at in 1..count { all[at] = factor.times(all[at - 1], modulus) }
  all
}

// This is Euclid's algorithm. The multipliers of `a` alternate in sign, so only their sizes are
// kept.
pub fn inverse(a: u64, prime: Modulus) -> u64 {
  require 0 < a < prime
  claim never panics
  claim if has_no_factor(prime) { result < prime and a * result % prime == 1 }

  var larger: u64 = prime, smaller = a, before: u64 = 0, multiplier: u64 = 1, is_negative = false

  // These are the multipliers of the prime.
  spec var primes_before = 1
  spec var primes = 0
  while smaller > 1 {
    invariant smaller < larger and smaller <= a and (smaller > 0 or 1 < larger <= a)
    invariant larger * multiplier + smaller * before == prime and multiplier >= 1
    invariant smaller + primes * prime == (if is_negative { -1 } else { 1 }) * a * multiplier
    invariant larger - primes_before * prime == (if is_negative { 1 } else { -1 }) * a * before

    spec next = -primes_before - larger / smaller * primes
    spec primes_before = -primes
    spec primes = next
    (before, multiplier) = (multiplier, before + larger / smaller * multiplier)
    (larger, smaller) = (smaller, larger % smaller)
    is_negative = not is_negative
  }

  prove if smaller == 0 { prime % larger == 0 }
  if is_negative { prime - multiplier } else { multiplier }
}

spec fn has_no_factor(n: Modulus) -> Bool {
  every factor in 2..Int(n) { n % factor != 0 }
}

// No composite number below 2^64 passes the Miller-Rabin test for all of these.
const witnesses: [u64] = [2, 3, 5, 7, 11, 13, 17, 19, 23, 29, 31, 37]

pub fn is_prime(n: Modulus) -> Bool {
  claim never panics

  witnesses.has(n) or witnesses.all(witness => passes_miller_rabin(n, witness % n))
}

fn passes_miller_rabin(n: Modulus, witness: u64) -> Bool {
  require witness < n

  twos = (n - 1).trailing_zeros()
  var value = power(witness, (n - 1) >> twos, n)
  if value == 1 { return true }
  for _ in 0..twos {
    if value == n - 1 { return true }
    value = multiply(value, value, n)
  }

  false
}
