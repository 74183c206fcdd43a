// How terms are packed while a basis is worked out, which decides their order.
//
// Only the variables that the system uses get fields, so the ring's others cost nothing. Here a
// list of exponents has one for each of those.

import ./layout { Degree, Layout }
import ./modular { Modulus }
import ./pile { Pile }
import ./terms { Flat, Terms }

pub type Order {
  ring_size: Size,
  // The positions in the ring of the variables that are used.
  used: List<Size>,
  pub readonly layout: Layout,
}

// Returns an order whose fields can hold all of a system's terms.
pub fn Order.of(system: [read Terms], ring_size: Size) -> Order {
  var is_used = List.filled(ring_size, false), degree: Degree = 0
  for terms in system {
    degree = max(degree, terms.degree())
    for variable, bits in terms.layout.exponents(merged_keys(terms)) {
      if bits != 0 { is_used[variable] = true }
    }
  }

  used = List<Size>.filled_by(ring_size, at => at).filter(at => is_used[at])
  Order { ring_size, used, layout: Layout.new(used.size, degree) }
}

// Returns a key that has each bit that any term's has.
fn merged_keys(terms: Terms) -> List<u64> {
  var merged = terms.layout.constant_key()
  for placed in terms.placed_pages() {
    for key in placed.page.keys.chunks(merged.size) {
      for at, word in key { merged[at] |= word }
    }
  }

  merged
}

pub fn Order.for_degree(self, degree: Degree) -> Order {
  claim result.layout.format.capacity() >= degree

  Order { ..self, layout: @layout.for_degree(degree) }
}

pub fn Order.key(self, exponents: [Int]) -> List<u64> {
  require exponents.sum() <= @layout.format.capacity()

  var key = @layout.constant_key()
  @layout.pack(exponents, edit key)
  key
}

pub fn Order.exponents(self, key: [u64]) -> List<Int> { @layout.exponents(key) }

pub inline fn Order.degree(self, key: [u64]) -> Degree { @layout.degree(key) }

// Returns a polynomial's terms in this order.
pub fn Order.flat(self, terms: Terms) -> Flat {
  var flat = Flat {}
  for at in 0..terms.size {
    key = terms.key(at)
    flat.keys.append(@key(@used.map(variable => terms.layout.exponent(key, variable))))
    flat.coefficients.push(terms.coefficient(at))
  }

  flat
}

// Returns a polynomial of the whole ring.
pub fn Order.terms(self, flat: Flat, prime: Modulus) -> Terms {
  var pile = Pile.new(@ring_size), exponents = List.filled(@ring_size, 0)
  for at, coefficient in flat.coefficients {
    for place, exponent in @exponents(flat.keys.chunk(at, @layout.words)) {
      exponents[@used[place]] = exponent
    }

    pile.add(exponents, coefficient)
  }

  pile.combined(prime)
}
