// Takes terms from one ring to another, where their variables have other positions.

part proofs/moving

import ./layout { Field, Layout, sets_one_field }
import ./modular { Modulus }
import ./pile { Pile }
import ./terms { Terms, Writer }

// `places` has the new position of each of the old ring's variables, or none if it isn't used. The
// new ring has `variables` in all.
pub data Move { places: List<Size?>, variables: Size }

// A variable that's in no term never decides between two. So if the others keep their order, then
// so do the terms.
pub fn Move.keeps_order(self) -> Bool { @places.filter_map(place => place).is_sorted() }

pub fn Move.apply(self, terms: Terms, prime: Modulus) -> Terms {
  layout = Layout.new(@variables, terms.degree())
  routes = Routes.new(terms.layout, layout, @places)
  if not @keeps_order() {
    var pile = Pile.in_layout(layout)
    routes.each_term(terms, 0, terms.size, (edit key, value) => pile.move_in(edit key, value))
    return pile.combined(prime)
  }

  terms.map_parts(layout, (start, end) => {
    var out = Writer.new(layout, prime, end - start)
    routes.each_term(terms, start, end, (edit key, value) => out.push(key, value))
    out.finish()
  })
}

// Where each field of a key goes in another layout, starting with the degree. `targets` has an item
// for every field of the source's words, and `places` is kept for the claims.
type Routes { source: Layout, layout: Layout, places: [Size?], targets: List<Field?> }
  claim @targets.size == @source.words * @source.format.count
  claim every n, target in @targets {
    match target {
      some(field) =>
        0 <= goal(@places, n) <= @layout.variables and @layout.locates(field, goal(@places, n))
      none => goal(@places, n) == -1
    }
  }

// Returns the number of the field that field n goes to, or -1 if it has none.
spec fn goal(places: [Size?], n: Int) -> Int {
  if n == 0 { 0 } else if places.get(n - 1) is some(some(place)) { place + 1 } else { -1 }
}

fn Routes.new(source: Layout, layout: Layout, places: [Size?]) -> Routes {
  targets = List<Field?>.filled_by(source.words * source.format.count, n => {
    if n == 0 { layout.degree_field() } else { layout.field(try try places.get(n - 1)) }
  })

  Routes { source, layout, places, targets }
}

// No two fields go to the same one, and the new fields can hold them.
spec fn Routes.has_room_for(self, source_key: [u64]) -> Bool {
  every n in 0..@targets.size {
    goal(@places, n) == -1
      or (@source.field_at(source_key, n) <= @layout.format.capacity()
        and every earlier in 0..n { goal(@places, earlier) != goal(@places, n) })
  }
}

// The first `done` of the source's fields are at their goals in a key, and its other bits are 0.
spec fn Routes.has_carried(self, source_key: [u64], key: [u64], done: Int) -> Bool {
  (every word in key { @layout.format.is_within_fields(word) })
    and (every n in 0..done {
      goal(@places, n) == -1
        or @layout.field_at(key, goal(@places, n)) == @source.field_at(source_key, n)
    })
    and every field in 0..@layout.words * @layout.format.count {
      @layout.field_at(key, field) == 0 or any n in 0..done { goal(@places, n) == field }
    }
}

// Among many variables, most of a key's words are zero, so those are skipped whole.
inline fn Routes.carry(self, source_key: [u64], edit key: [u64]) {
  require source_key.size == @source.words, key.size == @layout.words
  claim if @has_room_for(source_key) { @has_carried(source_key, key, @targets.size) }

  format = @source.format
  key.fill(0)
  for at, word in source_key {
    invariant if @has_room_for(source_key) { @has_carried(source_key, key, at * format.count) }

    if word == 0 {
      proof skips_a_word(self, source_key, key, at)
      continue
    }

    for index, target in @targets.chunk(at, format.count) {
      invariant if @has_room_for(source_key) {
        @has_carried(source_key, key, at * format.count + index)
      }

      proof carries_one_more(self, source_key, key, at, index)
      to = target else continue
      key[to.word] |= format.field(word, format.count - 1 - index) * to.unit()
    }
  }
}

// Passes `visit` the new key and the coefficient of each term from `start` up to `end`.
inline fn Routes.each_term(self, terms: Terms, start: Int, end: Int, visit: fn(edit [u64], u64)) {
  var key = @layout.constant_key()
  terms.each_page(start, end, (page, from, to) => {
    for at in from..to {
      @carry(page.keys.chunk(at, @source.words), edit key)
      visit(edit key, page.coefficient(at))
    }
  })
}
