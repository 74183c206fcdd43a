import ./pile { Pile }

fn Terms.listed(self) -> List<(List<Int>, u64)> {
  List.filled_by(@size, at => (@layout.exponents(@key(at)), @coefficient(at)))
}

test "a pile is sorted, its repeats are added up, and its zeros are dropped" {
  var pile = Pile.new(2)
  pile.add([0, 1], 3)
  pile.add([1, 1], 2)
  pile.add([3, 0], 0)
  pile.add([1, 0], 6)
  pile.add([0, 1], 5)
  pile.add([1, 1], 5)
  expect pile.combined(7).listed() == [([1, 0], 6), ([0, 1], 1)]
}

test "fields widen for a high term, and narrow again when it cancels" {
  var pile = Pile.new(2)
  pile.add([0, 0], 4)
  pile.add([1 << 40, 0], 1)
  pile.add([1 << 40, 0], 6)
  expect pile.combined(7) == Terms.constant(2, 4, 7)
}

test "terms are kept across the edges of pages, in any layout" {
  count = each(page_terms - 1, page_terms, page_terms + 1, 2 * page_terms + 1)
  var pile = Pile.new(2)
  for n in 0..count { pile.add([n, 1], u64(n + 1)) }
  terms = pile.combined(each(65_521, 65_537))
  wide = terms.into_layout(Layout.new(2, Int.max_value()))
  expected = List.filled_by(count, at => (copy [count - 1 - at, 1][..], u64(count - at)))
  expect terms.listed() == expected and wide.listed() == expected
  expect wide.layout.words == 3 and wide.narrowed() == terms
}

// Returns the powers of one variable from x^(end - 1) down to x^start.
fn powers(start: Int, end: Int, coefficient: u64) -> Terms {
  var pile = Pile.new(1)
  for n in start..end { pile.add([n], coefficient) }
  pile.combined(7)
}

test "terms are equal wherever their pages break" {
  cut = each(1, 30, 100, 199)
  var joined = powers(cut, 200, 1), changed = powers(cut, 200, 1)
  joined.append(powers(0, cut, 1))
  changed.append(powers(0, cut, 2))
  expect joined == powers(0, 200, 1) and joined != changed and joined != powers(1, 200, 1)
  expect joined.count_from(joined.key(150), joined.layout) == 151
}

test "a writer keeps every term, whatever its buffer's size and however full that is at the end" {
  (layout, prime) = (Layout.new(1, each(1 << 20, 1 << 40)), each(u64(7), 65_537))
  count = each(buffer_terms, buffer_terms + 1, 6000, 2 * page_terms, 2 * page_terms + 1, 20_000)
  var out = Writer.new(layout, prime, each(1, buffer_terms, 3000, page_terms))
  unit = layout.key_of(0)
  for n in reverse 0..count {
    out.push_by<0>(at => unit[at] * u64(n), 3)
    out.push(unit, 0)
  }

  expect out.finish().narrowed() == powers(0, count, 3)
}
