// Polynomials as text, such as "3*x^2*y - z + 1".

import ./modular { Modulus }
import ./terms { Terms }

// The names of a ring's variables.
pub data Names { in_order: List<Text> = [], positions: Map<Text, Size> = Map() }

pub fn Names.add(edit self, name: Str) {
  @positions[name] = @in_order.size
  @in_order.push(name)
}

pub fn Names.position(self, name: Str) -> Size? { try @positions.get(name) }

// A name can't be mistaken for a number or an operator.
pub fn is_name(text: Str) -> Bool {
  not text.is_empty() and not text[0].is_digit() and text.chars.all(is_in_name)
}

fn is_in_name(c: Char) -> Bool { c is 'a'..='z' | 'A'..='Z' | '0'..='9' | '_' or Int(c) > 127 }

pub fn write(polynomial: Terms, names: Names, prime: Modulus) -> Text {
  if polynomial.is_empty() { return "0" }

  var text = ""
  for at in 0..polynomial.size {
    coefficient = polynomial.coefficient(at)
    is_negative = coefficient > prime / 2
    if at > 0 {
      text.add(if is_negative { " - " } else { " + " })
    } else if is_negative {
      text.add("-")
    }

    magnitude = if is_negative { prime - coefficient } else { coefficient }
    write_term(edit text, magnitude, polynomial.layout.exponents(polynomial.key(at)), names)
  }

  text
}

fn write_term(edit text: Text, magnitude: u64, exponents: [Int], names: Names) {
  start = text.size
  if magnitude != 1 or exponents.all(exponent => exponent == 0) { text.add("{magnitude}") }
  for variable, exponent in exponents {
    if exponent == 0 { continue }
    if text.size > start { text.add("*") }
    text.add(names.in_order[variable])
    if exponent > 1 { text.add("^{exponent}") }
  }
}
