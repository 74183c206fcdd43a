// Replacing a variable with a polynomial.

import ./addition
import ./modular { Modulus }
import ./multiplication { power, product }
import ./pile { Pile }
import ./terms { Terms, Writer }

// Whether each term's degree will still be a Degree, once the variable has been replaced.
pub fn fits(a: Terms, variable: Size, value: Terms) -> Bool {
  every at in 0..a.size {
    a.layout.degree(a.key(at)) + i128(a.layout.exponent(a.key(at), variable)) * (value.degree() - 1)
      <= Int.max_value()
  }
}

// The caller has to check `fits`.
pub fn substitute(a: Terms, variable: Size, value: Terms, prime: Modulus) -> Terms {
  if value.size <= 1 { return substitute_term(a, variable, value, prime) }

  groups = split_by_power(a, variable, prime)
  highest = groups.first()?.exponent else return a
  var place = 1
  while highest / place >= Int(prime) { place *= Int(prime) }
  horner(groups, value, place, prime)
}

// The polynomial that multiplies one power of the variable.
type Group { exponent: Int, factor: Terms }

// Returns the groups with the highest power first.
fn split_by_power(a: Terms, variable: Size, prime: Modulus) -> List<Group> {
  var writers = List<(Int, Writer)>()
  var positions = Map<Int, Size>()
  var key = a.layout.constant_key()
  for at in 0..a.size {
    key.copy_from(a.key(at))
    exponent = a.layout.exponent(key, variable)
    a.layout.lower(edit key, variable, exponent)
    position = positions.get_or_insert(exponent, writers.size)
    if position == writers.size { writers.push((exponent, Writer.new(a.layout, prime, 1))) }
    writers[position].1.push(key, a.coefficient(at))
  }

  var groups = List<Group>()
  for (exponent, out) in take writers { groups.push(Group { exponent, factor: out.finish() }) }
  groups.sort_by_int(group => -group.exponent)
  groups
}

// Applies Horner's rule to one digit of the exponents, in base p, and recurses for the lower
// digits. `place` is that digit's power of p, and the groups agree on all the higher ones, which
// are ignored.
//
// The plain rule would step from x^p down to x by way of value^(p - 1). That's at least p terms for
// a value such as y + 1, although value^p has only two.
fn horner(groups: [Group], value: Terms, place: Int, prime: Modulus) -> Terms {
  require place >= 1
  decreases place

  p = Int(prime)
  var total = Terms.zero(value.layout.variables), start = 0
  while start < groups.size {
    digit = groups[start].exponent / place % p
    end = start + groups[start..].partition_point(group => group.exponent / place % p == digit)
    total = if place == 1 {
      addition.sum(total, :plus, groups[start].factor, prime)
    } else {
      addition.sum(total, :plus, horner(groups[start..end], value, place / p, prime), prime)
    }

    gap = if end == groups.size { digit } else { digit - groups[end].exponent / place % p }
    if gap > 0 and not total.is_empty() {
      total = product(total, power(value, gap * place, prime), prime)
    }

    start = end
  }

  total
}

// If the value has one term or none, then each term just becomes another. Sorting those is much
// less work than Horner's rule, which would go over the whole total once for each power.
fn substitute_term(a: Terms, variable: Size, value: Terms, prime: Modulus) -> Terms {
  (factor, steps) = if value.is_empty() {
    (u64(0), List.filled(a.layout.variables, 0))
  } else {
    (value.coefficient(0), value.layout.exponents(value.key(0)))
  }

  var pile = Pile.new(a.layout.variables)
  for at in 0..a.size {
    var exponents = a.layout.exponents(a.key(at))
    exponent = replace(edit exponents[variable], 0)
    for other, step in steps { exponents[other] += exponent * step }
    scale = modular.power(factor, u64(exponent), prime)
    pile.add(exponents, modular.multiply(a.coefficient(at), scale, prime))
  }

  pile.combined(prime)
}
