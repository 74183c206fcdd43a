// Terms in any order, some of which may have the same key. Those that are zero aren't kept.

import ./layout { Degree, Layout }
import ./modular { Modulus }
import ./page { Page, is_greater }
import ./terms { Terms, Writer }

pub type Pile { pub readonly layout: Layout, keys: List<u64>, coefficients: List<u64> }

pub fn Pile.new(variables: Size) -> Pile { Pile.in_layout(Layout.new(variables, 0)) }

pub fn Pile.in_layout(layout: Layout) -> Pile { Pile { layout, keys: [], coefficients: [] } }

// The exponents have to add up to a Degree.
pub fn Pile.add(edit self, exponents: [Int], coefficient: u64) {
  if coefficient == 0 { return }

  degree = exponents.sum()
  if degree > @layout.format.capacity() { @repack(Layout.new(@layout.variables, degree)) }

  start = @keys.size
  @keys.grow_by(@layout.words, 0)
  @layout.pack(exponents, edit @keys[start..])
  @coefficients.push(coefficient)
}

// Adds a term whose key is in the pile's layout, and leaves that key zero.
pub inline fn Pile.move_in(edit self, edit key: [u64], coefficient: u64) {
  if coefficient == 0 { return key.fill(0) }
  for edit word in key { @keys.push(replace(edit word, 0)) }
  @coefficients.push(coefficient)
}

// Makes room for a higher degree, both in the pile and in a key that's being built for it.
pub fn Pile.widen(edit self, degree: Degree, edit key: List<u64>) {
  proved require degree > @layout.format.capacity()
  claim degree <= @layout.format.capacity()

  wider = Layout.new(@layout.variables, degree)
  narrow = replace(edit key, wider.constant_key())
  wider.repack(@layout, narrow, edit key)
  @repack(wider)
}

fn Pile.repack(edit self, wider: Layout) {
  proved require wider.format.capacity() >= @layout.format.capacity()

  var keys = List.filled(@coefficients.size * wider.words, u64(0))
  wider.repack(@layout, @keys, edit keys)
  @keys = keys
  @layout = wider
}

fn Pile.key(self, at: Int) -> [u64] { @keys[at * @layout.words..(at + 1) * @layout.words] }

fn Pile.is_in_order(self) -> Bool {
  if @coefficients.is_empty() { return false }
  if @layout.words == 1 {
    return every at in 1..@keys.size { @keys[at - 1] > @keys[at] }
  }

  every at in 1..@coefficients.size { is_greater(@key(at - 1), @key(at)) }
}

// Sorts the terms, and adds up those that have the same key.
pub fn Pile.combined(self, prime: Modulus) -> Terms {
  if @is_in_order() {
    var sorted = Terms.new(@layout)
    sorted.add_page(Page.new(@layout, prime, @keys, @coefficients))
    return sorted.narrowed()
  }

  var order = List.filled_by(@coefficients.size, at => at)
  order.sort_with((a, b) => is_greater(@key(a), @key(b)))

  var out = Writer.new(@layout, prime, order.size), sum: u64 = 0
  for rank, at in order {
    sum = modular.add(sum, @coefficients[at], prime)
    if order.get(rank + 1) is some(next) and @key(next) == @key(at) { continue }
    out.push(@key(at), sum)
    sum = 0
  }

  out.finish().narrowed()
}
