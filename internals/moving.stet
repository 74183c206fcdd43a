// Takes terms from one ring to another, where their variables have other positions.

import ./layout { Field, Layout }
import ./modular { Modulus }
import ./pile { Pile }
import ./terms { Terms, Writer }

// `places` has the new position of each of the old ring's variables, or none if it isn't used. The
// new ring has `variables` in all.
pub data Move { places: List<Size?>, variables: Size }

// A variable that's in no term never decides between two. So if the others keep their order, then
// so do the terms.
pub fn Move.keeps_order(self) -> Bool { @places.filter_map(place => place).is_sorted() }

pub fn Move.apply(self, terms: Terms, prime: Modulus) -> Terms {
  layout = Layout.new(@variables, terms.degree())
  routes = Routes.new(terms.layout, layout, @places)
  if not @keeps_order() {
    var pile = Pile.in_layout(layout)
    routes.each_term(terms, 0, terms.size, (edit key, value) => pile.move_in(edit key, value))
    return pile.combined(prime)
  }

  terms.map_parts(layout, (start, end) => {
    var out = Writer.new(layout, prime, end - start)
    routes.each_term(terms, start, end, (edit key, value) => out.push(key, value))
    out.finish()
  })
}

// Where each field of a key goes in another layout, starting with the degree.
type Routes { source: Layout, layout: Layout, targets: List<Field?> }

fn Routes.new(source: Layout, layout: Layout, places: [Size?]) -> Routes {
  targets = List<Field?>.filled_by(source.words * source.format.count, n => {
    if n == 0 { layout.degree_field() } else { layout.field(try try places.get(n - 1)) }
  })

  Routes { source, layout, targets }
}

// Among many variables, most of a key's words are zero, so those are skipped whole.
inline fn Routes.carry(self, source_key: [u64], edit key: [u64]) {
  format = @source.format
  key.fill(0)
  for at, word in source_key {
    if word == 0 { continue }
    for index, target in @targets.chunk(at, format.count) {
      to = target else continue
      key[to.word] |= format.field(word, format.count - 1 - index) * to.unit()
    }
  }
}

// Passes `visit` the new key and the coefficient of each term from `start` up to `end`.
inline fn Routes.each_term(self, terms: Terms, start: Int, end: Int, visit: fn(edit [u64], u64)) {
  var key = @layout.constant_key()
  terms.each_page(start, end, (page, from, to) => {
    for at in from..to {
      @carry(page.keys.chunk(at, @source.words), edit key)
      visit(edit key, page.coefficient(at))
    }
  })
}
