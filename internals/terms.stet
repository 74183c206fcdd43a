// A polynomial's terms, from the largest key to the smallest.
//
// They're kept in pages, because one long list would hold two copies of itself each time that it
// grew. Pages can be of any size, so the parts that several cores write are joined with no copying.

import parallel
import ./layout { Degree, Layout }
import ./modular { Modulus }
import ./page { Page, is_greater, is_narrow }
import ./workers

// This is just under a power of two, since the allocator would add 4 KB for its header otherwise.
pub const page_terms = 4088

// The allocator wastes an eighth of a list that's under 16 KB, as narrow coefficients would be.
inline fn full_page(prime: Modulus) -> Size {
  if is_narrow(prime) { 2 * page_terms } else { page_terms }
}

// A page of narrow coefficients can be gathered from a buffer of just this many terms. Every core
// has a buffer, and whole pages would be much of the memory that a product is allowed.
pub const buffer_terms = page_terms / 4

// A pass over many terms gives a core about this many at a time.
pub const part_terms = 1 << 15

pub type Terms { pub readonly layout: Layout, pub readonly size: Size, pages: List<Placed> }

// `start` is the number of terms before this page.
pub data Placed { start: Size, page: Page }

// Where the pages break makes no difference.
pub Terms is Equal {
  fn equals(self, other: Terms) -> Bool {
    if @layout != other.layout or @size != other.size { return false }

    var mine = Flat {}, theirs = Flat {}
    for start in 0..@size by page_terms {
      mine.load(self, start, min(@size, start + page_terms), @layout)
      theirs.load(other, start, min(@size, start + page_terms), @layout)
      if mine != theirs { return false }
    }

    true
  }
}

pub fn Terms.new(layout: Layout) -> Terms { Terms { layout, size: 0, pages: [] } }

pub fn Terms.zero(variables: Size) -> Terms { Terms.new(Layout.new(variables, 0)) }

pub fn Terms.constant(variables: Size, value: u64, prime: Modulus) -> Terms {
  var out = Writer.new(Layout.new(variables, 0), prime, 1)
  out.push_by<0>(_ => 0, value)
  out.finish()
}

// Joins some parts, which are made on several cores. They have to be in this layout, and in order.
pub inline fn Terms.from_parts(layout: Layout, count: Int, part: pure fn(Int) -> Terms) -> Terms {
  if count == 1 { return part(0) }

  var whole = Terms.new(layout), parts = parallel.filled_by(count, at => part(at))
  for terms in take parts { whole.append(terms) }
  whole
}

// Whether these end above where some others begin, in fields that are at least as wide.
pub fn Terms.is_all_above(self, other: Terms) -> Bool {
  require not other.is_empty()

  @size > 0
    and @layout.words >= other.layout.words
    and is_greater(@key(@size - 1), other.key_in(@layout, 0))
}

pub fn Terms.append(edit self, take lower: Terms) {
  require lower.layout == @layout

  for placed in take lower.pages { @add_page(take placed.page) }
}

pub fn Terms.add_page(edit self, take page: Page) {
  if @size > 0 and not is_greater(@key(@size - 1), page.keys[..@layout.words]) {
    panic("a page is out of order")
  }

  start = @size
  @size += page.size()
  if start == 0 { @pages.reserve_exact(1) }
  @pages.push(Placed { start, page })
}

pub fn Terms.placed_pages(self) -> [Placed] { @pages }

pub inline fn Terms.is_empty(self) -> Bool { @size == 0 }

// The first term has the highest degree. Zero has no terms, and fits wherever a constant does.
pub fn Terms.degree(self) -> Degree {
  if @is_empty() { 0 } else { @layout.degree(@pages[0].page.keys) }
}

pub inline fn Terms.page_of(self, at: Int) -> Int {
  if at >= @pages[@pages.size - 1].start { return @pages.size - 1 }
  @pages.partition_point(placed => placed.start <= at) - 1
}

pub fn Terms.key(self, at: Size) -> [u64] {
  claim result.size == @layout.words

  placed = @pages[@page_of(at)]
  placed.page.keys.chunk(at - placed.start, @layout.words)
}

pub fn Terms.key_in(self, layout: Layout, at: Size) -> List<u64> {
  claim result.size == layout.words

  var key = layout.constant_key()
  layout.repack(@layout, @key(at), edit key)
  key
}

pub fn Terms.coefficient(self, at: Size) -> u64 {
  placed = @pages[@page_of(at)]
  placed.page.coefficient(at - placed.start)
}

// Returns how many terms aren't below a key, which is in a layout that's at least as wide.
pub fn Terms.count_from(self, key: [u64], layout: Layout) -> Size {
  @count_from_times(layout.constant_key(), key, layout)
}

// This is `count_from` for the terms' products with another key, which the layout has to hold.
pub fn Terms.count_from_times(self, factor: [u64], key: [u64], layout: Layout) -> Size {
  var low: Size = 0, high = @size, widened = layout.constant_key()
  while low < high {
    middle = (low + high) / 2
    layout.repack(@layout, @key(middle), edit widened)
    for at, edit word in widened { word = layout.format.product(word, factor[at]) }
    if is_greater(key, widened) { high = middle } else { low = middle + 1 }
  }

  low
}

// Passes `visit` each page that has any of the terms from `start` up to `end`, and their range in
// it.
pub inline fn Terms.each_page(self, start: Int, end: Int, visit: fn(Page, Int, Int)) {
  if start >= end { return }
  for placed in @pages[@page_of(start)..] {
    if placed.start >= end { return }
    visit(placed.page, max(0, start - placed.start), min(placed.page.size(), end - placed.start))
  }
}

// Joins what `part` makes of each range of the terms.
pub inline fn Terms.map_parts(self, layout: Layout, part: pure fn(Int, Int) -> Terms) -> Terms {
  Terms.from_parts(layout, max(1, @size.ceil_div(part_terms)), at => {
    part(at * part_terms, min(@size, (at + 1) * part_terms))
  })
}

// Returns the terms in another layout, after `change` has edited them. It's given a full page at a
// time, however long these terms' own pages are.
pub inline fn Terms.changed(
  self,
  layout: Layout,
  prime: Modulus,
  change: pure fn(edit [u64], edit [u64]),
) -> Terms {
  size = full_page(prime)
  pages = workers.filled_by(@size.ceil_div(size), @size, at => {
    (start, end) = (at * size, min(@size, (at + 1) * size))
    var flat = Flat.of(self, start, end, layout)
    change(edit flat.keys, edit flat.coefficients)
    Page.new(layout, prime, take flat.keys, take flat.coefficients)
  })

  var terms = Terms.new(layout)
  for page in take pages { terms.add_page(page) }
  terms
}

// Returns the same terms in another layout. It frees each old page as soon as that's been copied.
pub fn Terms.into_layout(take self, layout: Layout) -> Terms {
  require @degree() <= layout.format.capacity()

  if layout == @layout { return self }

  source = @layout
  var pages = take @pages
  if @size < part_terms {
    for edit placed in pages { placed.page.repack(source, layout) }
  } else {
    pages.parallel_each((_, edit placed) => placed.page.repack(source, layout))
  }

  Terms { layout, size: @size, pages }
}

// Passes `work` the same terms in another layout, and only copies them if it has to.
pub inline fn Terms.with_layout<R: Owned>(self, layout: Layout, work: fn(Terms) -> R) -> R {
  if layout == @layout { work(self) } else { work((copy self).into_layout(layout)) }
}

// Returns the same terms in the layout for their degree, so that equal polynomials have equal keys.
pub inline fn Terms.narrowed(take self) -> Terms {
  if @layout.words == 1 { return self }
  layout = @layout.for_degree(@degree())
  @into_layout(layout)
}

// Some terms in one piece, for a loop that reads them in any order.
pub data Flat { keys: List<u64> = [], coefficients: List<u64> = [] }

pub fn Flat.clear(edit self) {
  @keys.clear()
  @coefficients.clear()
}

fn Flat.of(terms: Terms, start: Int, end: Int, layout: Layout) -> Flat {
  var flat = Flat {}
  flat.keys.reserve_exact((end - start) * layout.words)
  flat.coefficients.reserve_exact(end - start)
  flat.extend(terms, start, end, layout)
  flat
}

pub fn Terms.flat(self, layout: Layout) -> Flat { Flat.of(self, 0, @size, layout) }

// Passes `work` all the keys and coefficients, and only copies them if it has to.
pub inline fn Terms.with_flat<R: Owned>(self, layout: Layout, work: fn([u64], [u64]) -> R) -> R {
  if @pages is [only] and only.page.narrow.is_empty() and layout.words == @layout.words {
    return work(only.page.keys, only.page.wide)
  }

  flat = @flat(layout)
  work(flat.keys, flat.coefficients)
}

// Appends the terms from `start` up to `end`, in another layout.
pub fn Flat.extend(edit self, terms: Terms, start: Int, end: Int, layout: Layout) {
  words = terms.layout.words
  terms.each_page(start, end, (page, from, to) => {
    keys = page.keys[from * words..to * words]
    if words == layout.words {
      @keys.extend(keys)
    } else {
      size = @keys.size
      @keys.grow_by((to - from) * layout.words, 0)
      layout.repack(terms.layout, keys, edit @keys[size..])
    }

    page.copy_coefficients(from, to, edit @coefficients)
  })
}

pub fn Flat.load(edit self, terms: Terms, start: Int, end: Int, layout: Layout) {
  @clear()
  @extend(terms, start, end, layout)
}

// Takes terms in order, and makes pages of them.
pub type Writer {
  terms: Terms,
  prime: Modulus,
  keys: List<u64>,
  coefficients: List<u64>,
  count: Int = 0,
  // These have left the buffer, and are waiting for the rest of their page.
  gathered_keys: List<u64> = [],
  gathered: List<u16> = [],
}

// The buffer starts with room for `expected` terms, or for a page if that's fewer.
pub inline fn Writer.new(layout: Layout, prime: Modulus, expected: Int) -> Writer {
  room = expected.clamp(1, page_terms)
  Writer {
    terms: Terms.new(layout),
    prime,
    keys: List.filled(room * layout.words, u64(0)),
    coefficients: List.filled(room, u64(0)),
  }
}

// With longer keys, a page takes too many megabytes to set aside on a guess.
const most_words_for_guess = 64

// This is for a result that may be far shorter than `guess`.
pub inline fn Writer.guessing(layout: Layout, prime: Modulus, guess: Int) -> Writer {
  Writer.new(layout, prime, if layout.words > most_words_for_guess { 1 } else { guess })
}

// Adds a term at the end, unless its coefficient is zero. `word` returns each word of its key.
pub inline fn Writer.push_by<fixed>(edit self, word: fn(Int) -> u64, coefficient: u64) {
  if @count >= @coefficients.size { @make_room() }
  words = @terms.layout.words_as<fixed>()
  for at, edit stored in @keys.chunk(@count, words) { stored = word(at) }
  @coefficients[@count] = coefficient
  @count += Int(coefficient != 0)
}

pub inline fn Writer.push(edit self, key: [u64], coefficient: u64) {
  @push_by<0>(at => key[at], coefficient)
}

// Adds `count` terms, none of which is zero. `word` is passed a term's number, and then a word's.
pub inline fn Writer.push_each(
  edit self,
  count: Size,
  word: fn(Int, Int) -> u64,
  coefficient: fn(Int) -> u64,
) {
  words = @terms.layout.words
  var done = 0
  while done < count {
    @fill((edit keys, edit coefficients) => {
      size = min(count - done, coefficients.size)
      for at in 0..words {
        for term in 0..size { keys[term * words + at] = word(done + term, at) }
      }

      for term in 0..size { coefficients[term] = coefficient(done + term) }
      done += size
      size
    })
  }
}

// Lends `write` the rest of the buffer, which has room for one term or more. It returns how many
// terms it wrote there.
pub inline fn Writer.fill(edit self, write: fn(edit [u64], edit [u64]) -> Int) {
  if @count >= @coefficients.size { @make_room() }
  start = @count
  @count += write(edit @keys[start * @terms.layout.words..], edit @coefficients[start..])
}

fn Writer.make_room(edit self) {
  require 0 < @coefficients.size <= @count
  claim 0 <= @count < @coefficients.size

  full = if is_narrow(@prime) { buffer_terms } else { page_terms }
  if @count < full {
    room = min(4 * @count, full)
    @keys.grow_to(room * @terms.layout.words, 0)
    return @coefficients.grow_to(room, 0)
  }

  if is_narrow(@prime) {
    @gather()
    if @gathered.size + @count > full_page(@prime) { @add_gathered() }
  } else {
    @terms.add_page(Page.new(@terms.layout, @prime, @keys, @coefficients))
  }

  @count = 0
}

simd fn Writer.gather(edit self) {
  (words, room) = (@terms.layout.words, full_page(@prime) - @gathered.size)
  @gathered_keys.reserve_exact(room * words)
  @gathered.reserve_exact(room)
  @gathered_keys.extend(@keys[..@count * words])
  for value in @coefficients[..@count] { @gathered.push(u16(value)) }
}

fn Writer.add_gathered(edit self) {
  var keys = replace(edit @gathered_keys, []), coefficients = replace(edit @gathered, [])
  if coefficients.size < full_page(@prime) {
    keys.shrink_to_fit()
    coefficients.shrink_to_fit()
  }

  @terms.add_page(Page.of_narrow(@terms.layout, @prime, keys, coefficients))
}

pub fn Writer.finish(take self) -> Terms {
  if not @gathered.is_empty() {
    @gather()
    @add_gathered()
    return take @terms
  }

  var terms = take @terms, keys = take @keys, coefficients = take @coefficients
  if @count == 0 { return terms }

  is_roomy = coefficients.size > @count + @count / 8 + 8
  keys.truncate(@count * terms.layout.words)
  coefficients.truncate(@count)
  if is_roomy {
    keys.shrink_to_fit()
    coefficients.shrink_to_fit()
  }

  terms.add_page(Page.new(terms.layout, @prime, keys, coefficients))
  terms
}
