// The operations that pass over their terms just once.

import ./layout { Layout }
import ./modular { Modulus }
import ./page { is_greater }
import ./terms { Terms, Writer }

pub type Sign = plus | minus

// Returns a + b or a - b. If one has narrower fields, its keys are widened as they're read.
pub fn sum(a: Terms, sign: Sign, b: Terms, prime: Modulus) -> Terms {
  layout = Layout.new(a.layout.variables, max(a.degree(), b.degree()))
  var out = Writer.new(layout, prime, a.size + b.size)
  var left = Reader.new(a, layout)
  var right = Reader.new(b, layout)
  while not (left.is_done() and right.is_done()) {
    is_left_due = not right.is_ahead_of(left)
    is_right_due = not left.is_ahead_of(right)
    from_left = if is_left_due { left.coefficient() } else { 0 }
    from_right = if is_right_due { right.coefficient() } else { 0 }
    signed = if sign is :minus { modular.negate(from_right, prime) } else { from_right }
    out.push(
      if is_left_due { left.key[..] } else { right.key[..] },
      modular.add(from_left, signed, prime),
    )

    if is_left_due { left.advance() }
    if is_right_due { right.advance() }
  }

  out.finish().narrowed()
}

pub fn scaled(a: Terms, factor: u64, prime: Modulus) -> Terms {
  var out = Writer.new(a.layout, prime, a.size)
  for at in 0..a.size {
    out.push(a.key(at), modular.multiply(a.coefficient(at), factor, prime))
  }

  out.finish().narrowed()
}

// Every term that's left is divided by the same variable, so they stay in order.
pub fn derivative(a: Terms, variable: Size, prime: Modulus) -> Terms {
  var out = Writer.new(a.layout, prime, a.size), key = a.layout.constant_key()
  for at in 0..a.size {
    exponent = a.layout.exponent(a.key(at), variable)
    if exponent == 0 { continue }
    key.copy_from(a.key(at))
    a.layout.lower(edit key, variable, 1)
    out.push(key, modular.multiply(a.coefficient(at), modular.residue(exponent, prime), prime))
  }

  out.finish().narrowed()
}

pub fn value_at(a: Terms, point: [u64], prime: Modulus) -> u64 {
  // Neighboring terms mostly share their exponents, so each variable's last power is kept.
  var powers = List.filled(point.size, (0, u64(1))), total: u64 = 0
  for at in 0..a.size {
    var value = a.coefficient(at)
    for variable, base in point {
      exponent = a.layout.exponent(a.key(at), variable)
      if exponent == 0 { continue }
      if powers[variable].0 != exponent {
        powers[variable] = (exponent, modular.power(base, u64(exponent), prime))
      }

      value = modular.multiply(value, powers[variable].1, prime)
    }

    total = modular.add(total, value, prime)
  }

  total
}

// Goes through some terms, and has the current one's key in another layout.
type Reader { source: read Terms, layout: Layout, at: Size, key: List<u64> }

fn Reader.new(source: Terms, layout: Layout) -> Reader {
  var reader = Reader { source, layout, at: 0, key: layout.constant_key() }
  reader.load()
  reader
}

fn Reader.is_done(self) -> Bool { @at == @source.size }

fn Reader.is_ahead_of(self, other: Reader) -> Bool {
  not @is_done() and (other.is_done() or is_greater(@key, other.key))
}

fn Reader.coefficient(self) -> u64 { @source.coefficient(@at) }

fn Reader.advance(edit self) {
  @at += 1
  @load()
}

fn Reader.load(edit self) {
  if not @is_done() { @layout.repack(@source.layout, @source.key(@at), edit @key) }
}
