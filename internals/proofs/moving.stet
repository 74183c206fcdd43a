part of moving

proof fn skips_a_word(routes: Routes, source_key: [u64], key: [u64], at: Int) {
  spec count = routes.source.format.count

  require source_key.size == routes.source.words, key.size == routes.layout.words
  require 0 <= at < source_key.size, source_key[at] == 0

  claim if routes.has_room_for(source_key) and routes.has_carried(source_key, key, at * count) {
    routes.has_carried(source_key, key, (at + 1) * count)
  }
}

proof fn carries_one_more(routes: Routes, source_key: [u64], key: [u64], at: Int, index: Int) {
  spec format = routes.source.format
  spec n = at * format.count + index

  require source_key.size == routes.source.words, key.size == routes.layout.words
  require 0 <= at < source_key.size, 0 <= index < format.count

  spec value = format.field(source_key[at], format.count - 1 - index)
  claim if routes.has_room_for(source_key) and routes.has_carried(source_key, key, n) {
    match routes.targets[n] {
      some(to) => routes.has_carried(
        source_key,
        key.with_item_at(to.word, key[to.word] | (value *% to.unit())),
        n + 1,
      )
      none => routes.has_carried(source_key, key, n + 1)
    }
  }

  prove routes.source.field_at(source_key, n) == value
  if routes.has_room_for(source_key)
      and routes.has_carried(source_key, key, n)
      and routes.targets[n] is some(to) {
    after = key.with_item_at(to.word, key[to.word] | (value *% to.unit()))
    sets_one_field(routes.layout, key, after, goal(routes.places, n), value)
  }
}
