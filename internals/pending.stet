// A heap of terms, with the largest key on top, in which equal keys share a node.
//
// A hash table has the sum for each key, so only a key's first term has to enter the heap.

import ./layout { Layout, Shift }
import ./modular { Modulus }
import ./page { is_greater }
import ./word { hash }

// No key begins with this, since its guards are set.
const vacant = u64.max_value()

// The table has at least this many slots for each key, which makes a collision rare.
const slots_per_key = 4

pub type Pending<fixed> {
  layout: Layout,
  // Each slot is a key's words, and then its sum. A key that's been popped stays until a rebuild.
  table: List<u64>,
  used_slots: Int,
  // A hash is shifted by this much to choose a slot.
  shift: Shift,
  heap: Heap<Node>,
}

// `lead` is the first word of the key, and `start` is where its slot begins.
type Node { lead: u64, start: Int }

pub fn Pending.new(layout: Layout) -> Pending<fixed> {
  Pending { layout, table: [], used_slots: 0, shift: 63, heap: Heap() }
}

inline fn Pending.words(self) -> Size { @layout.words_as<fixed>() }

pub inline fn Pending.size(self) -> Size { @heap.size }

pub inline fn Pending.is_empty(self) -> Bool { @heap.size == 0 }

pub inline fn Pending.top(self) -> [u64] {
  node = @heap.peek() else panic("the heap isn't empty")
  @table[node.start..node.start + @words()]
}

// Removes the top key, which mustn't be added again, and returns its sum.
pub fn Pending.pop(edit self) -> u64 {
  (table, words) = (@table[..], @words())
  node = @heap.pop((a, b) => is_above(a, b, table, words)) else panic("the heap isn't empty")
  table[node.start + words]
}

inline fn is_above(a: Node, b: Node, table: [u64], words: Size) -> Bool {
  if words == 1 or a.lead != b.lead { return a.lead > b.lead }
  is_greater(table[a.start..a.start + words], table[b.start..b.start + words])
}

// Adds `count` terms. `word` returns one word of a term's key, and `value` its coefficient.
pub inline fn Pending.add_each(
  edit self,
  count: Size,
  word: fn(Int, Int) -> u64,
  value: fn(Int) -> u64,
  prime: Modulus,
) {
  words = @words()
  if (@used_slots + count) * slots_per_key * (words + 1) > @table.size { @rebuild(count) }

  shift = @shift
  edit table = @table[..]
  for term in 0..count {
    (start, is_new) = claim_slot(edit table, words, shift, at => word(term, at))
    if is_new {
      @used_slots += 1
      push(edit @heap, start, table, words)
    }

    table[start + words] = modular.add(table[start + words], value(term), prime)
  }
}

fn push(edit heap: Heap<Node>, start: Int, table: [u64], words: Size) {
  heap.push(Node { lead: table[start], start }, (a, b) => is_above(a, b, table, words))
}

// Returns where a key's slot begins, and whether it has only now been given one.
inline fn claim_slot(
  edit table: [u64],
  words: Size,
  shift: Shift,
  word: fn(Int) -> u64,
) -> (Int, Bool) {
  var start = Int(hash(words, word) >> shift) * (words + 1)
  while any at in 0..words { table[start + at] != word(at) } {
    if table[start] == vacant {
      for at in 0..words { table[start + at] = word(at) }
      table[start + words] = 0
      return (start, true)
    }

    start = if start == 0 { table.size - words - 1 } else { start - words - 1 }
  }

  (start, false)
}

// Moves the keys that are still in the heap to a table with room for twice as many, and `more`.
fn Pending.rebuild(edit self, more: Size) {
  words = @words()
  bits = u64(max(2 * (@heap.size + more) * slots_per_key, 100)).bit_width()
  before = replace(edit @table, List.filled((words + 1) << bits, vacant))
  nodes = replace(edit @heap, Heap())
  (@shift, @used_slots) = (64 - bits, nodes.size)
  for node in nodes.unordered() {
    (start, _) = claim_slot(edit @table, words, @shift, at => before[node.start + at])
    @table[start + words] = before[node.start + words]
    push(edit @heap, start, @table, words)
  }
}
