import random
import scan { Scanner }
import /test/support/moduli { largest_prime }

// This is the plain parser, which the fast one has to agree with.

fn is_name_char(c: Char) -> Bool { c is 'a'..='z' | 'A'..='Z' | '0'..='9' | '_' or Int(c) > 127 }

fn plain_read(text: Str, names: Names, prime: Modulus) -> Terms fails scan.ParseError {
  var input = scan.new(text), pile = Pile.new(names.in_order.size)
  var exponents = List.filled(names.in_order.size, 0)
  loop {
    // A minus sign belongs to the term after it, so "x - y" and "x + -y" are read alike.
    is_negative = input.eat_token("-")
    magnitude = read_term(edit input, edit exponents, names, prime)
    pile.add(exponents, if is_negative { modular.negate(magnitude, prime) } else { magnitude })

    next = input.skip_to_token() else return pile.combined(prime)
    if next != '-' and not input.eat_token("+") { fail input.error("expected +, - or *") }
  }
}

// Reads a product of numbers and powers of variables, and returns its coefficient.
fn read_term(edit input: Scanner, edit exponents: [Int], names: Names, prime: Modulus) -> u64 {
  exponents.fill(0)
  var coefficient: u64 = 1, degree = 0
  loop {
    number = input.eat_word(digits)
    if number.is_empty() {
      start = input.offset()
      (variable, exponent) = read_power(edit input, names)
      degree = degree.checked_add(exponent) else fail input.error_at(start, degree_too_large)
      exponents[variable] += exponent
    } else {
      coefficient = modular.multiply(coefficient, residue_of_digits(number, prime), prime)
    }

    if not input.eat_token("*") { return coefficient }
  }
}

// Reads "x" or "x^2", and returns the variable's position and its exponent.
fn read_power(edit input: Scanner, names: Names) -> (Size, Int) {
  start = input.offset()
  name = input.eat_chars_while(is_name_char)
  if name.is_empty() { fail input.error("expected a number or a variable") }
  variable =
    names.position(name) else fail input.error_at(start, "the ring has no variable named {name}")
  if not input.eat_token("^") { return (variable, 1) }

  number = input.eat_word(digits)
  if number.is_empty() { fail input.error("expected an exponent of 0 or more") }
  exponent = number.to_int() else fail input.error_at(start, degree_too_large)
  (variable, exponent)
}

fn residue_of_digits(number: Str, prime: Modulus) -> u64 {
  var value: u64 = 0
  for digit in number.bytes {
    value = modular.reduce(i128(value) * 10 + (digit - '0'), prime)
  }

  value
}

const variables: [Str] = ["x", "x1", "θ_2", "eight888", "eight888_"]

const numbers: [Str] = [
  "0", "1", "7", "0000000000000000000012", "600", "40000", "999999999999999999",
]

const oddities: [Str] = [
  "+",
  "-",
  "*",
  "^",
  "y",
  "3",
  "(",
  "\u{0}",
  "\u{b}",
  "\u{a0}",
  "^9223372036854775807",
  "99999999999999999999",
]

const spaces: [Str] = ["", "", "", " ", "\r\n", "\t\u{c} "]

// Most of these are valid, and the rest have a stray or missing token.
fn any_text(seed: Int) -> Text {
  var rng = random.new(seed), tokens = List<Str>()
  for term in 0..rng.between(1, 16) {
    if term > 0 and rng.chance(0.5) { tokens.push("+") }
    if rng.chance(0.3) or (term > 0 and tokens.last() != "+") { tokens.push("-") }
    for factor in 0..rng.between(1, 3) {
      if factor > 0 { tokens.push("*") }
      is_number = rng.chance(0.3)
      tokens.push(
        if is_number {
          numbers[rng.below(numbers.size)]
        } else {
          variables[rng.below(variables.size)]
        }
      )
      if not is_number and rng.chance(0.5) {
        tokens.extend(["^", numbers[rng.below(numbers.size)]])
      }
    }
  }

  while rng.chance(0.3) {
    tokens.insert(rng.below(tokens.size + 1), oddities[rng.below(oddities.size)])
  }

  if rng.chance(0.1) { tokens.remove(rng.below(tokens.size)) }

  var text = "{spaces[rng.below(spaces.size)]}"
  for token in tokens { text.add("{token}{spaces[rng.below(spaces.size)]}") }
  text
}

fn outcome(parse: fn() -> Terms fails scan.ParseError) -> (Terms?, Text) {
  (some(parse()), "") catch mistake { (none, "{mistake.offset} {mistake}") }
}

test "parts of any size give the plain parser's terms, or its complaint" (seed: Int) {
  var names = Names.new()
  for name in variables { names.add(name) }

  prime: Modulus = each(2, 101, largest_prime)
  for round in 0..20 {
    text = any_text(seed ^ round)
    expected = outcome(() => plain_read(text, names, prime))
    for size in [1, 9, part_bytes] {
      expect outcome(() => read_in_parts(text, names, prime, size)) == expected
    }
  }
}
