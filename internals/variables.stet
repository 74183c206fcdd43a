// Finds which of a ring's variables some polynomials use.

import ./terms { Terms }

// Returns whether any term has each of the ring's variables.
pub fn variables_in(terms: Terms) -> List<Bool> {
  var merged = terms.layout.constant_key()
  for placed in terms.placed_pages() {
    for key in placed.page.keys.chunks(merged.size) {
      for at, word in key { merged[at] |= word }
    }
  }

  terms.layout.exponents(merged).map(bits => bits != 0)
}

// This is `variables_in` for all of a system's terms.
pub fn variables_in_any(system: [read Terms], ring_size: Size) -> List<Bool> {
  var is_used = List.filled(ring_size, false)
  for terms in system {
    for variable, is_there in variables_in(terms) {
      if is_there { is_used[variable] = true }
    }
  }

  is_used
}
