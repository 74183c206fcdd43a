// Makes rings and ideals from short texts, and writes a basis as one.

import packed_poly { Ideal, Ring }

// The names are separated by spaces.
pub fn ring_with(names: Str, prime: Int = 101) -> Ring { Ring.new(prime, names.words().list()) }

// The polynomials are separated by commas.
pub fn ideal_of(ring: Ring, system: Str) -> Ideal {
  texts = system.split(',').list().filter(text => not text.is_blank())
  ring.ideal(texts.map(text => ring.parse(text)))
}

pub fn listed(ideal: Ideal) -> Text { ideal.basis().map(member => "{member}").join(", ") }
