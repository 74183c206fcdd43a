// Terms in any order, some of which may have the same key or a coefficient of zero.

import ./layout { Layout }
import ./modular { Modulus }
import ./page { is_greater }
import ./terms { Terms, Writer }

pub type Pile { layout: Layout, keys: List<u64>, coefficients: List<u64> }

pub fn Pile.new(variables: Size) -> Pile {
  Pile { layout: Layout.new(variables, 0), keys: [], coefficients: [] }
}

// The exponents have to add up to a Degree.
pub fn Pile.add(edit self, exponents: [Int], coefficient: u64) {
  degree = exponents.sum()
  if degree > @layout.format.capacity() { @widen(Layout.new(@layout.variables, degree)) }

  start = @keys.size
  @keys.grow_by(@layout.words, 0)
  @layout.pack(exponents, edit @keys[start..])
  @coefficients.push(coefficient)
}

fn Pile.widen(edit self, wider: Layout) {
  var keys = List.filled(@coefficients.size * wider.words, u64(0))
  wider.repack(@layout, @keys, edit keys)
  @keys = keys
  @layout = wider
}

fn Pile.key(self, at: Int) -> [u64] { @keys[at * @layout.words..(at + 1) * @layout.words] }

// Sorts the terms, and adds up those that have the same key.
pub fn Pile.combined(self, prime: Modulus) -> Terms {
  var order = List.filled_by(@coefficients.size, at => at)
  order.sort_with((a, b) => is_greater(@key(a), @key(b)))

  var out = Writer.new(@layout, prime, order.size), sum: u64 = 0
  for rank, at in order {
    sum = modular.add(sum, @coefficients[at], prime)
    if order.get(rank + 1) is some(next) and @key(next) == @key(at) { continue }
    out.push(@key(at), sum)
    sum = 0
  }

  out.finish().narrowed()
}
