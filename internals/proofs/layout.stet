part of layout

proof fn field_of_union(format: Format, a: u64, b: u64, index: Int) {
  require 0 <= index < format.count
  claim format.field(a | b, index) == format.field(a, index) | format.field(b, index) by bits
}

proof fn sets_one_in_word(format: Format, word: u64, value: u64, index: Int, other: Int) {
  require 0 <= index < format.count, 0 <= other < format.count, value <= format.capacity()
  require format.field(word, index) == 0, format.is_within_fields(word)
  claim format.is_within_fields(word | format.only(value, index)) by bits
  claim format.field(word | format.only(value, index), other)
      == if other == index { value } else { format.field(word, other) } by {
    field_of_union(format, word, format.only(value, index), other)
  }
}

pub proof fn sets_one_field(layout: Layout, before: [u64], after: [u64], n: Int, value: u64) {
  spec count = layout.format.count

  require 0 <= n, n / count < before.size, value <= layout.format.capacity()
  require layout.field_at(before, n) == 0
  require every word in before { layout.format.is_within_fields(word) }
  require after == before.with_item_at(
    n / count,
    before[n / count] | layout.format.only(value, count - 1 - n % count),
  )

  claim every word in after { layout.format.is_within_fields(word) } by {
    sets_one_in_word(layout.format, before[n / count], value, count - 1 - n % count, 0)
  }

  claim every other in 0..layout.words * count {
    layout.field_at(after, other)
      == if other == n { Int(value) } else { layout.field_at(before, other) }
  } by {
    sets_one_in_word(
      layout.format,
      before[n / count],
      value,
      count - 1 - n % count,
      count - 1 - other % count,
    )
  }
}

// No field of the source's key is too large for either layout.
spec fn Layout.has_room_for(self, source: Layout, source_key: [u64]) -> Bool {
  source_key.size == source.words and every n in 0..@variables + 1 {
    source.field_at(source_key, n) <= min(@format.capacity(), source.format.capacity())
  }
}

// A key has the first `done` fields of the source's key, if there's room for them, and no others.
spec fn Layout.has_copied(self, key: [u64], source: Layout, source_key: [u64], done: Int) -> Bool {
  not @has_room_for(source, source_key)
    or ((every word in key { @format.is_within_fields(word) })
      and every n in 0..@words * @format.count {
        @field_at(key, n) == if n < done { source.field_at(source_key, n) } else { 0 }
      })
}

spec fn with_field(key: [u64], to: Field, source_key: [u64], from: Field) -> [u64] {
  if to.word >= key.size or from.word >= source_key.size { return key }
  key.with_item_at(to.word, key[to.word] | (from.of(source_key[from.word]) *% to.unit()))
}

pub proof fn field_reads_key(layout: Layout, field: Field, key: [u64], n: Int) {
  require n >= 0, layout.locates(field, n), field.word < key.size
  claim if layout.field_at(key, n) <= layout.format.capacity() {
    field.of(key[field.word]) == layout.field_at(key, n)
  }
}

proof fn copies_one_more(
  layout: Layout,
  key: [u64],
  to: Field,
  source: Layout,
  source_key: [u64],
  from: Field,
  n: Int,
) {
  require 0 <= n <= layout.variables, layout.variables == source.variables, key.size == layout.words
  require layout.locates(to, n), source.locates(from, n)
  require layout.has_copied(key, source, source_key, n)
  claim layout.has_copied(with_field(key, to, source_key, from), source, source_key, n + 1)

  if layout.has_room_for(source, source_key) {
    value = from.of(source_key[from.word])
    field_reads_key(source, from, source_key, n)
    sets_one_field(layout, key, with_field(key, to, source_key, from), n, value)
  }
}

proof fn copies_all(layout: Layout, key: [u64], source: Layout, source_key: [u64]) {
  require layout.variables == source.variables, key.size == layout.words
  require layout.has_copied(key, source, source_key, layout.variables + 1)
  claim layout.is_same_term(key, source, source_key)
}

proof fn steps_to_next_field(layout: Layout, field: Field, n: Int) {
  require 0 <= n <= layout.variables, layout.locates(field, n)
  claim layout.locates(layout.field_after(field), n + 1)
}

proof fn changes_one_key(layout: Layout, before: [u64], at: Int, word: Int, value: u64) {
  spec after = before.with_item_at(at * layout.words + word, value)

  require 0 <= at, 0 <= word < layout.words, (at + 1) * layout.words <= before.size

  claim layout.key_at(after, at) == layout.key_at(before, at).with_item_at(word, value)
  claim every other: Int {
    other == at or layout.key_at(after, other) == layout.key_at(before, other)
  }
}
