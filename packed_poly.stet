// Polynomials in many variables, with coefficients modulo a prime.
//
// Each term's exponents and total degree are packed into one integer, whose fields widen as the
// powers grow. Terms are in graded lexicographic order: the higher total degree comes first, and
// ties go to the higher power of the ring's earliest variable.

pub module

import scan
import ./internals/addition
import ./internals/division
import ./internals/evaluation
import ./internals/groebner
import ./internals/linear
import ./internals/list_division
import ./internals/modular { Modulus }
import ./internals/moving { Move }
import ./internals/multiplication
import ./internals/names { Names, is_name }
import ./internals/normal_form { normal_form_of }
import ./internals/parsing
import ./internals/printing
import ./internals/substitution
import ./internals/pile { Pile }
import ./internals/terms { Terms }
import ./internals/variables { variables_in_any }

pub type Problem =
  | not_prime(Int)
  | bad_name(Text)
  | repeated_name(Text)
  | unknown_variable(Text)
  | different_rings
  | not_one_per_variable
  | negative_exponent
  | degree_too_large
  | division_by_zero
  | power_too_long

Problem is Shown {
  fn text(self) -> Text {
    match self {
      :not_prime(n) => "{n} isn't a prime"
      :bad_name(name) => "\"{name}\" can't be a variable's name"
      :repeated_name(name) => "two variables are named {name}"
      :unknown_variable(name) => "the ring has no variable named {name}"
      :different_rings => "the polynomials have different primes or variables"
      :not_one_per_variable => "a list needs one number for each of the ring's variables"
      :negative_exponent => "an exponent can't be negative"
      :degree_too_large => "a term's total degree would be over 2^63 - 1"
      :division_by_zero => "a divisor can't be zero"
      :power_too_long => "the power is too long to work out"
    }
  }
}

// This has a message, and the line and column where the text went wrong.
pub type ParseError = scan.ParseError

// A prime and some variables. It's cheap to copy, and each polynomial has a copy of its own ring.
pub type Ring { modulus: Modulus, names: Frozen<Names> }

pub Ring is Equal

// The exponents are in the order of the ring's variables. A coefficient that's passed in may be any
// Int, and one that's returned is from 1 to the prime minus 1.
pub data Term { coefficient: Int, exponents: List<Int> }

// Two of these are `==` when they have the same ring and the same terms.
pub type Polynomial { pub readonly ring: Ring, packed: Terms }

pub Polynomial is Equal

// A coefficient is shown as the residue that's nearest to zero, as in "3*x^2*y - z + 1".
Polynomial is Shown {
  fn text(self) -> Text { printing.text_of(@packed, @ring.variables(), @ring.modulus) }
}

pub data Division { quotient: Polynomial, remainder: Polynomial }

// The quotients are in the order of their divisors.
pub data ListDivision { quotients: List<Polynomial>, remainder: Polynomial }

// All the sums of multiples of some polynomials. An ideal has only one reduced basis, so two of
// these are `==` when they have the same ring and contain the same polynomials.
pub type Ideal { pub readonly ring: Ring, members: List<Polynomial> }

pub Ideal is Equal

// A variable's name has letters, digits, underscores or anything outside ASCII, and can't begin
// with a digit.
pub fn Ring.new(prime: Int, variables: [Str]) -> Ring fails Problem {
  if prime < 2 or not modular.is_prime(u64(prime)) { fail :not_prime(prime) }

  var names = Names.new()
  for name in variables {
    if not is_name(name) { fail :bad_name(name) }
    if names.position(name) is not none { fail :repeated_name(name) }
    names.add(name)
  }

  Ring { modulus: u64(prime), names: Frozen.of(names) }
}

pub fn Ring.prime(self) -> Int { Int(@modulus) }

pub fn Ring.variables(self) -> [Text] { @names.in_order }

pub fn Ring.constant(self, value: Int) -> Polynomial {
  @wrap(Terms.constant(@variables().size, modular.residue(value, @modulus), @modulus))
}

pub fn Ring.variable(self, name: Str) -> Polynomial fails Problem {
  var exponents = List.filled(@variables().size, 0)
  exponents[@position(name)] = 1
  @polynomial([Term { coefficient: 1, exponents }])
}

// Returns the sum of some terms, which may be in any order, repeated or zero.
pub fn Ring.polynomial(self, summands: [Term]) -> Polynomial fails Problem {
  var pile = Pile.new(@variables().size)
  for term in summands {
    @check_exponents(term.exponents)
    pile.add(term.exponents, modular.residue(term.coefficient, @modulus))
  }

  @wrap(pile.combined(@modulus))
}

// Reads a sum of terms, such as "3*x^2*y - z + 1", which is how a polynomial is shown. The terms
// may be in any order, and a coefficient may have any number of digits. There are no parentheses.
pub fn Ring.parse(self, text: Str) -> Polynomial fails ParseError {
  @wrap(parsing.read(text, @names, @modulus))
}

// The list may be empty, or have zeros and repeats. This works out the ideal's basis, which takes
// very long for some short systems.
pub fn Ring.ideal(self, generators: [Polynomial]) -> Ideal fails Problem {
  claim if generators.any(generator => generator.ring != self) { fails }

  if generators.any(generator => generator.ring != self) { fail :different_rings }

  is_eliminated = List.filled(@variables().size, false)
  basis = groebner.basis(packed_terms(generators), is_eliminated, @modulus) catch _ {
    fail :degree_too_large
  }

  Ideal { ring: self, members: @wrap_each(basis) }
}

pub fn Polynomial.is_zero(self) -> Bool { @packed.is_empty() }

pub fn Polynomial.term_count(self) -> Size { @packed.size }

// Returns the highest total degree of any term, or none for zero.
pub fn Polynomial.degree(self) -> Int? {
  if @is_zero() { none } else { @packed.degree() }
}

// Unpacks one term. The leading term is at 0.
pub fn Polynomial.term(self, at: Int) -> Term? {
  if at < 0 or at >= @packed.size { none } else { @unpack(at) }
}

// Unpacks all the terms, which takes several times the polynomial's own memory.
pub fn Polynomial.terms(self) -> List<Term> { List.filled_by(@packed.size, at => @unpack(at)) }

pub fn Polynomial.add(self, other: Polynomial) -> Polynomial fails Problem {
  @check_ring(other)
  @ring.wrap(addition.sum(@packed, :plus, other.packed, @ring.modulus))
}

pub fn Polynomial.subtract(self, other: Polynomial) -> Polynomial fails Problem {
  @check_ring(other)
  @ring.wrap(addition.sum(@packed, :minus, other.packed, @ring.modulus))
}

// Multiplies by a number, so `scale(-1)` negates.
pub fn Polynomial.scale(self, factor: Int) -> Polynomial {
  @ring.wrap(linear.scaled(@packed, modular.residue(factor, @ring.modulus), @ring.modulus))
}

// Apart from the result, this only needs memory for a few words per term of the shorter factor,
// and for tables of a bounded size.
pub fn Polynomial.multiply(self, other: Polynomial) -> Polynomial fails Problem {
  claim fails == (other.ring != @ring or @packed.degree() + other.packed.degree() >= 1 << 63)

  @check_ring(other)
  if @packed.degree().checked_add(other.packed.degree()) is none { fail :degree_too_large }
  @ring.wrap(multiplication.product(@packed, other.packed, @ring.modulus))
}

// Anything to the power 0 is 1, including 0. A power of two or more terms is too long to work out
// if its exponent, written in base p, has a digit of 2^40 or more.
pub fn Polynomial.power(self, exponent: Int) -> Polynomial fails Problem {
  claim fails
    == (exponent < 0
      or @packed.degree() * exponent >= 1 << 63
      or (@term_count() >= 2 and largest_digit(exponent, @ring.prime()) >= 1 << 40))

  if exponent < 0 { fail :negative_exponent }
  if @packed.degree().checked_mul(exponent) is none { fail :degree_too_large }

  proof only_last_digit_can_be_huge(exponent, @ring.prime())
  if @term_count() >= 2 and exponent % @ring.prime() >= 1 << 40 { fail :power_too_long }
  @ring.wrap(multiplication.power(@packed, exponent, @ring.modulus))
}

spec fn largest_digit(n: Int, base: Int) -> Int {
  if base < 2 or n < base { n } else { max(n % base, largest_digit(n / base, base)) }
}

// A higher digit is below both the base and 2^63 divided by the base.
proof fn only_last_digit_can_be_huge(n: Int, base: Int) {
  require 0 <= n < 1 << 63, base >= 2
  decreases n
  claim (largest_digit(n, base) >= 1 << 40) == (n % base >= 1 << 40)

  if n >= base { only_last_digit_can_be_huge(n / base, base) }
}

// Returns the only quotient and remainder for which quotient * divisor + remainder is this
// polynomial, and the divisor's leading term divides no term of the remainder.
pub fn Polynomial.divide(self, divisor: Polynomial) -> Division fails Problem {
  claim fails == (divisor.ring != @ring or divisor.term_count() == 0)

  @check_ring(divisor)
  if divisor.is_zero() { fail :division_by_zero }
  (quotient, remainder) = division.divide(@packed, divisor.packed, @ring.modulus)
  Division { quotient: @ring.wrap(quotient), remainder: @ring.wrap(remainder) }
}

// At each step, the leading term of what's left goes to the first divisor whose leading term
// divides it, or else to the remainder. So the answer may depend on the list's order.
pub fn Polynomial.divide_by_list(self, divisors: [Polynomial]) -> ListDivision fails Problem {
  claim fails == divisors.any(divisor => divisor.ring != @ring or divisor.term_count() == 0)

  if divisors.any(divisor => divisor.ring != @ring) { fail :different_rings }
  if divisors.any(divisor => divisor.is_zero()) { fail :division_by_zero }
  var answer = list_division.divide(@packed, packed_terms(divisors), @ring.modulus)
  ListDivision { quotients: @ring.wrap_each(take answer.0), remainder: @ring.wrap(take answer.1) }
}

pub fn Polynomial.derivative(self, variable: Str) -> Polynomial fails Problem {
  @ring.wrap(linear.derivative(@packed, @ring.position(variable), @ring.modulus))
}

// Replaces a variable with a polynomial, which may itself have that variable. It fails if that
// would make any one term's degree too large, even if another term would cancel it.
pub fn Polynomial.substitute(self, variable: Str, value: Polynomial) -> Polynomial fails Problem {
  @check_ring(value)
  position = @ring.position(variable)
  degree = substitution.degree_after(@packed, position, value.packed) else fail :degree_too_large
  @ring.wrap(substitution.substitute(@packed, position, value.packed, degree, @ring.modulus))
}

// Substitutes a number for each of the ring's variables, and returns a number below the prime.
pub fn Polynomial.evaluate(self, point: [Int]) -> Int fails Problem {
  if point.size != @ring.variables().size { fail :not_one_per_variable }
  residues = point.map(value => modular.residue(value, @ring.modulus))
  Int(evaluation.value_at(@packed, residues, @ring.modulus))
}

// Returns the same polynomial in another ring, whose variables are matched by name. That ring needs
// the same prime, and every variable that's in a term.
pub fn Polynomial.move_to(self, ring: Ring) -> Polynomial fails Problem {
  claim if ring.prime() != @ring.prime() { fails :different_rings }

  move = @ring.plan_move(ring, [@packed])
  ring.wrap(move.apply(@packed, ring.modulus))
}

// Returns the reduced Gröbner basis, with the highest leading term first. Each member has the
// leading coefficient 1, and none has a term that another's leading term divides.
pub fn Ideal.basis(self) -> [Polynomial] { @members }

// Returns a polynomial's remainder by the basis. Two polynomials have the same one exactly when the
// ideal contains their difference.
pub fn Ideal.normal_form(self, polynomial: Polynomial) -> Polynomial fails Problem {
  claim fails == (polynomial.ring != @ring)

  if polynomial.ring != @ring { fail :different_rings }
  @ring.wrap(normal_form_of(polynomial.packed, packed_terms(@members), @ring.modulus))
}

pub fn Ideal.contains(self, polynomial: Polynomial) -> Bool fails Problem {
  claim fails == (polynomial.ring != @ring)

  @normal_form(polynomial).is_zero()
}

// Returns the ideal that's generated by all of this one's polynomials that use none of the named
// variables. It's in the same ring. This usually works out a new basis, which can take very long.
pub fn Ideal.eliminate(self, variables: [Str]) -> Ideal fails Problem {
  var is_eliminated = List.filled(@ring.variables().size, false)
  for name in variables { is_eliminated[@ring.position(name)] = true }
  basis = groebner.eliminate(packed_terms(@members), is_eliminated, @ring.modulus) catch _ {
    fail :degree_too_large
  }

  Ideal { ring: @ring, members: @ring.wrap_each(basis) }
}

// Returns the ideal that this one's polynomials generate in another ring, which needs the same
// prime and every variable that's in the basis. If it has those variables in another order, this
// works out a new basis, which can take very long.
pub fn Ideal.move_to(self, ring: Ring) -> Ideal fails Problem {
  claim if ring.prime() != @ring.prime() { fails :different_rings }

  move = @ring.plan_move(ring, packed_terms(@members))
  members = @members.map(member => ring.wrap(move.apply(member.packed, ring.modulus)))
  if move.keeps_order() { Ideal { ring, members } } else { ring.ideal(members) }
}

fn Polynomial.check_ring(self, other: Polynomial) fails Problem {
  if other.ring != @ring { fail :different_rings }
}

fn Polynomial.unpack(self, at: Size) -> Term {
  exponents = @packed.layout.exponents(@packed.key(at))
  Term { coefficient: Int(@packed.coefficient(at)), exponents }
}

fn Ring.wrap(self, take packed: Terms) -> Polynomial { Polynomial { ring: self, packed } }

fn Ring.wrap_each(self, take list: List<Terms>) -> List<Polynomial> {
  var polynomials = List<Polynomial>()
  for packed in take list { polynomials.push(@wrap(packed)) }
  polynomials
}

fn packed_terms(polynomials: [Polynomial]) -> List<read Terms> {
  var list = List<read Terms>()
  for polynomial in polynomials { list.push(polynomial.packed) }
  list
}

fn Ring.position(self, name: Str) -> Size fails Problem {
  @names.position(name) else fail :unknown_variable(name)
}

// Finds where another ring has the variables that some of this one's polynomials use.
fn Ring.plan_move(self, other: Ring, polynomials: [read Terms]) -> Move fails Problem {
  claim if other.prime() != @prime() { fails :different_rings }
  claim if succeeds {
    result.variables == other.variables().size and result.places.size == @variables().size
  }

  claim if other.prime() == @prime()
      and variables_in_any(polynomials, @variables().size) returns is_used {
    fails == any at, name in @variables() { is_used[at] and other.names.position(name) is none }
  }

  claim if succeeds and variables_in_any(polynomials, @variables().size) returns is_used {
    every at, name in @variables() {
      result.places[at] == if is_used[at] { other.names.position(name) } else { none }
    }
  }

  if other.modulus != @modulus { fail :different_rings }

  is_used = variables_in_any(polynomials, @variables().size)
  var places = List<Size?>()
  for at, name in @variables() {
    places.push(if is_used[at] { other.position(name) } else { none })
  }

  Move { places, variables: other.variables().size }
}

fn Ring.check_exponents(self, exponents: [Int]) fails Problem {
  claim never panics
  claim succeeds
    == (exponents.size == @variables().size
      and exponents.all(exponent => exponent >= 0)
      and exponents.sum() < 1 << 63)

  if exponents.size != @variables().size { fail :not_one_per_variable }

  var room = Int.max_value()
  for at, exponent in exponents {
    invariant room >= 0 and room == Int.max_value() - exponents[..at].sum()

    if exponent < 0 { fail :negative_exponent }
    if exponent > room { fail :degree_too_large }
    room -= exponent
  }
}
