// A polynomial's terms, from the largest key to the smallest.
//
// They're kept in pages, because one long list would hold two copies of itself each time that it
// grew. A term is its key's words, and then its coefficient.

import ./layout { Degree, Layout }
import ./modular { Modulus }

// The allocator adds about 4 KB to each page, so much smaller ones would waste memory.
const page_terms = 1 << 14

pub type Terms { pub readonly layout: Layout, pub readonly size: Size, pages: List<List<u64>> }

pub Terms is Equal

pub fn Terms.new(layout: Layout) -> Terms { Terms { layout, size: 0, pages: [] } }

pub fn Terms.zero(variables: Size) -> Terms { Terms.new(Layout.new(variables, 0)) }

pub fn Terms.constant(variables: Size, value: u64) -> Terms {
  var terms = Terms.zero(variables)
  terms.push(terms.layout.constant_key(), value)
  terms
}

pub fn Terms.is_empty(self) -> Bool { @size == 0 }

// The first term has the highest degree. Zero has no terms, and fits wherever a constant does.
pub fn Terms.degree(self) -> Degree {
  if @is_empty() { 0 } else { @layout.degree(@key(0)) }
}

pub inline fn Terms.key(self, at: Size) -> [u64] { @term(at, @layout.words)[..@layout.words] }

pub inline fn Terms.coefficient(self, at: Size) -> u64 { @term(at, @layout.words)[@layout.words] }

// The caller passes the layout's `words`, since a hot loop has that as a constant.
pub inline fn Terms.term(self, at: Size, words: Size) -> [u64] {
  start = at % page_terms * (words + 1)
  @pages[at / page_terms][start..start + words + 1]
}

// Adds a term at the end, unless its coefficient is zero. Every term of every result comes through
// here, so this is where a repeated term or an overflowed field would be stopped.
pub inline fn Terms.push(edit self, key: [u64], coefficient: u64) {
  require key.size == @layout.words
  require every word in key { @layout.format.has_clear_guards(word) }
  require @size == 0 or is_greater(@term(@size - 1, key.size)[..key.size], key)

  if coefficient == 0 { return }
  if @size % page_terms == 0 { @add_page() }
  edit page = @pages[@size / page_terms]
  for word in key { page.push(word) }
  page.push(coefficient)
  @size += 1
}

fn Terms.add_page(edit self) {
  // The first page grows as it's filled, so that a small polynomial stays small.
  var page = List<u64>()
  if @size > 0 { page.reserve_exact(page_terms * (@layout.words + 1)) }
  @pages.push(page)
}

// Some terms in one piece, for a loop that reads them in any order.
pub data Flat { keys: List<u64> = [], coefficients: List<u64> = [] }

pub fn Terms.flat(self, layout: Layout) -> Flat {
  var flat = Flat {}
  @copy_to(0, @size, layout, edit flat)
  flat
}

// Appends the terms from `start` up to `end`, in another layout.
pub fn Terms.copy_to(self, start: Size, end: Size, layout: Layout, edit flat: Flat) {
  for at in start..end {
    flat.keys.grow_by(layout.words, 0)
    layout.repack(@layout, @key(at), edit flat.keys.last_items(layout.words))
    flat.coefficients.push(@coefficient(at))
  }
}

// Compares two keys of the same layout, as integers.
pub inline fn is_greater(a: [u64], b: [u64]) -> Bool {
  for at, word in a {
    if word != b[at] { return word > b[at] }
  }

  false
}

// Returns the same terms in another layout. It frees each old page as soon as that's been copied.
pub fn Terms.into_layout(take self, layout: Layout) -> Terms {
  if layout == @layout { return self }

  source = @layout
  var terms = Terms.new(layout), key = layout.constant_key()
  for page in take @pages {
    for term in page.chunks(source.words + 1) {
      layout.repack(source, term[..source.words], edit key)
      terms.push(key, term[source.words])
    }
  }

  terms
}

// Returns the same terms in the layout for their degree, which makes equal polynomials identical.
pub fn Terms.narrowed(take self) -> Terms {
  layout = Layout.new(@layout.variables, @degree())
  @into_layout(layout)
}

// Terms in any order, some of which may have the same key or a coefficient of zero.
pub type Pile { layout: Layout, keys: List<u64>, coefficients: List<u64> }

pub fn Pile.new(variables: Size) -> Pile {
  Pile { layout: Layout.new(variables, 0), keys: [], coefficients: [] }
}

// The exponents have to add up to a Degree.
pub fn Pile.add(edit self, exponents: [Int], coefficient: u64) {
  degree = exponents.sum()
  if degree > @layout.format.capacity() { @widen(Layout.new(@layout.variables, degree)) }

  start = @keys.size
  @keys.grow_by(@layout.words, 0)
  @layout.pack(exponents, edit @keys[start..])
  @coefficients.push(coefficient)
}

fn Pile.widen(edit self, wider: Layout) {
  var keys = List.filled(@coefficients.size * wider.words, u64(0))
  for at in 0..@coefficients.size {
    wider.repack(@layout, @key(at), edit keys[at * wider.words..(at + 1) * wider.words])
  }

  @keys = keys
  @layout = wider
}

fn Pile.key(self, at: Int) -> [u64] { @keys[at * @layout.words..(at + 1) * @layout.words] }

// Sorts the terms, and adds up those that have the same key.
pub fn Pile.combined(self, prime: Modulus) -> Terms {
  var order = List.filled_by(@coefficients.size, at => at)
  order.sort_with((a, b) => is_greater(@key(a), @key(b)))

  var terms = Terms.new(@layout), sum: u64 = 0
  for rank, at in order {
    sum = modular.add(sum, @coefficients[at], prime)
    if order.get(rank + 1) is some(next) and @key(next) == @key(at) { continue }
    terms.push(@key(at), sum)
    sum = 0
  }

  terms.narrowed()
}
