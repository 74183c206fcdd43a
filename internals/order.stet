// How terms are packed while a basis is worked out, which decides their order.
//
// A term's weight is its degree in the variables that are being eliminated. A key has the weight in
// its top field, then the total degree, and then the exponents. So if a polynomial's leading term
// is free of those variables, all its terms are, and they're in graded lexicographic order. No
// field can exceed the degree, and keys are added and subtracted just as other keys are.
//
// Only the variables that the system uses get fields, so the ring's others cost nothing. Here a
// list of exponents has one for each of those.

import ./layout { Degree, Field, Layout }
import ./modular { Modulus }
import ./page { is_greater }
import ./pile { Pile }
import ./terms { Flat, Terms }
import ./variables { variables_in_any }

pub type Order {
  ring_size: Size,
  // The positions in the ring of the variables that are used, and where the eliminated ones are in
  // that list.
  used: List<Size>,
  eliminated: List<Size>,
  // This has a field for one more variable, to make room for the weight.
  pub readonly layout: Layout,
  degree_field: Field,
}

// Returns an order whose fields can hold all of a system's terms. `is_eliminated` has an item for
// each of the ring's variables.
pub fn Order.of(system: [read Terms], is_eliminated: [Bool]) -> Order {
  ring_size = is_eliminated.size
  is_used = variables_in_any(system, ring_size)
  var degree: Degree = 0
  for terms in system { degree = max(degree, terms.degree()) }

  used = List<Size>.filled_by(ring_size, at => at).filter(at => is_used[at])
  eliminated = List<Size>.filled_by(used.size, at => at).filter(at => is_eliminated[used[at]])
  layout = Layout.new(used.size + 1, degree)
  Order { ring_size, used, eliminated, layout, degree_field: layout.field(0) }
}

pub fn Order.for_degree(self, degree: Degree) -> Order {
  claim result.layout.format.capacity() >= degree

  layout = @layout.for_degree(degree)
  Order { ..self, layout, degree_field: layout.field(0) }
}

pub fn Order.is_graded(self) -> Bool { @eliminated.is_empty() }

pub fn Order.weight(self, exponents: [Int]) -> i128 { @eliminated.sum(at => i128(exponents[at])) }

pub fn Order.key(self, exponents: [Int]) -> List<u64> {
  require exponents.sum() <= @layout.format.capacity()

  var key = @layout.constant_key(), field = @degree_field
  key[0] = u64(@weight(exponents)) * @layout.degree_field().unit()
  key[field.word] |= u64(exponents.sum()) * field.unit()
  for exponent in exponents {
    field = @layout.field_after(field)
    key[field.word] |= u64(exponent) * field.unit()
  }

  key
}

pub fn Order.exponents(self, key: [u64]) -> List<Int> {
  List.filled_by(@used.size, at => @layout.exponent(key, at + 1))
}

pub inline fn Order.degree(self, key: [u64]) -> Degree {
  Int(@degree_field.of(key[@degree_field.word]))
}

// Returns a polynomial's terms in this order.
pub fn Order.flat(self, terms: Terms) -> Flat {
  var keys = List<u64>(), places = List<Size>.filled_by(terms.size, at => at)
  for at in places {
    key = terms.key(at)
    keys.append(@key(@used.map(variable => terms.layout.exponent(key, variable))))
  }

  words = @layout.words
  places.sort_with((a, b) => is_greater(keys.chunk(a, words), keys.chunk(b, words)))
  Flat {
    keys: places.flat_map(at => copy keys.chunk(at, words)),
    coefficients: places.map(at => terms.coefficient(at)),
  }
}

// Returns a polynomial of the whole ring.
pub fn Order.terms(self, flat: Flat, prime: Modulus) -> Terms {
  var pile = Pile.new(@ring_size), exponents = List.filled(@ring_size, 0)
  for at, coefficient in flat.coefficients {
    for place, exponent in @exponents(flat.keys.chunk(at, @layout.words)) {
      exponents[@used[place]] = exponent
    }

    pile.add(exponents, coefficient)
  }

  pile.combined(prime)
}
