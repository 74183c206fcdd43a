import sim
import tasks
import ./terms { Terms }

fn panics(work: concurrent fn()) -> Bool {
  sim.allow_panics(1000)
  tasks.isolated(() => work()) catch _ { return true }
  false
}

// With three variables, these need keys of one, two and four words.
const degrees: [layout.Degree] = [1, 1 << 20, 1 << 40]

// Returns some falling keys, which only differ in one word.
fn falling(count: Size, layout: Layout, word: Int) -> List<u64> {
  var keys = List.filled(count * layout.words, u64(1))
  for at in 0..count { keys[at * layout.words + word] = u64(2 * (count - at)) }
  keys
}

// Modulo 11, the coefficients are narrowed first.
fn page_of(layout: Layout, prime: Modulus, keys: [u64], coefficients: [u64]) -> Page {
  if prime != 11 { return Page.new(layout, prime, keys, coefficients) }
  Page.of_narrow(layout, prime, keys, narrowed(coefficients))
}

test "a page is refused for any one zero, repeat, rise or guard" {
  (layout, prime) = (Layout.new(3, each(degrees)), each(u64(7), 11, 65_537))
  (words, word, count) = (layout.words, each(0..layout.words), 131)
  (keys, ones) = (falling(count, layout, word), List.filled(count, u64(1)))
  expect page_of(layout, prime, keys, ones).size() == count

  at = each(0, 1, 64, count - 1)
  for zero in [0, prime] {
    var zeroed = copy ones
    zeroed[at] = zero
    expect panics(() => { _ = page_of(layout, prime, keys, zeroed) })
  }

  for rise in [u64(2), 3] {
    var risen = copy keys
    risen[max(at, 1) * words + word] += rise
    expect panics(() => { _ = page_of(layout, prime, risen, ones) })
  }

  // Every earlier key gets the guard too, so they stay in order.
  var spilled = copy keys
  for term in 0..=at { spilled[term * words + word] |= layout.format.capacity() + 1 }
  expect panics(() => { _ = page_of(layout, prime, spilled, ones) })
}

test "a page is refused unless it's below the one before it" {
  layout = Layout.new(3, each(degrees))
  word = each(0..layout.words)
  var terms = Terms.new(layout)
  terms.add_page(Page.new(layout, 7, falling(3, layout, word), [1, 1, 1]))

  count = each(1, 2)
  next = Page.new(layout, 7, falling(count, layout, word), List.filled(count, u64(1)))
  expect panics(() => {
    var longer = copy terms
    longer.add_page(next)
  })
}
