// Polynomials as text, such as "3*x^2*y - z + 1".

import scan { Scanner }
import ./modular { Modulus }
import ./pile { Pile }
import ./terms { Terms }

const digits = ascii_set("0123456789")
const degree_too_large = "a term's total degree can't be over 2^63 - 1"

// The names of a ring's variables.
pub data Names { in_order: List<Text> = [], positions: Map<Text, Size> = Map() }

pub fn Names.add(edit self, name: Str) {
  @positions[name] = @in_order.size
  @in_order.push(name)
}

pub fn Names.position(self, name: Str) -> Size? { try @positions.get(name) }

// A name can't be mistaken for a number or an operator.
pub fn is_name(text: Str) -> Bool {
  not text.is_empty() and not text[0].is_digit() and text.chars.all(is_in_name)
}

fn is_in_name(c: Char) -> Bool { c is 'a'..='z' | 'A'..='Z' | '0'..='9' | '_' or Int(c) > 127 }

pub fn read(text: Str, names: Names, prime: Modulus) -> Terms fails scan.ParseError {
  var input = scan.new(text), pile = Pile.new(names.in_order.size)
  var exponents = List.filled(names.in_order.size, 0)
  loop {
    // A minus sign belongs to the term after it, so "x - y" and "x + -y" are read alike.
    is_negative = input.eat_token("-")
    magnitude = read_term(edit input, edit exponents, names, prime)
    pile.add(exponents, if is_negative { modular.negate(magnitude, prime) } else { magnitude })

    next = input.skip_to_token() else return pile.combined(prime)
    if next != '-' and not input.eat_token("+") { fail input.error("expected +, - or *") }
  }
}

// Reads a product of numbers and powers of variables, and returns its coefficient.
fn read_term(edit input: Scanner, edit exponents: [Int], names: Names, prime: Modulus) -> u64 {
  exponents.fill(0)
  var coefficient: u64 = 1, degree = 0
  loop {
    number = input.eat_word(digits)
    if number.is_empty() {
      start = input.offset()
      (variable, exponent) = read_power(edit input, names)
      degree = degree.checked_add(exponent) else fail input.error_at(start, degree_too_large)
      exponents[variable] += exponent
    } else {
      coefficient = modular.multiply(coefficient, residue_of_digits(number, prime), prime)
    }

    if not input.eat_token("*") { return coefficient }
  }
}

// Reads "x" or "x^2", and returns the variable's position and its exponent.
fn read_power(edit input: Scanner, names: Names) -> (Size, Int) {
  start = input.offset()
  name = input.eat_chars_while(is_in_name)
  if name.is_empty() { fail input.error("expected a number or a variable") }
  variable =
    names.position(name) else fail input.error_at(start, "the ring has no variable named {name}")
  if not input.eat_token("^") { return (variable, 1) }

  number = input.eat_word(digits)
  if number.is_empty() { fail input.error("expected an exponent of 0 or more") }
  exponent = number.to_int() else fail input.error_at(start, degree_too_large)
  (variable, exponent)
}

fn residue_of_digits(number: Str, prime: Modulus) -> u64 {
  var value: u64 = 0
  for digit in number.bytes {
    value = modular.reduce(i128(value) * 10 + (digit - '0'), prime)
  }

  value
}
