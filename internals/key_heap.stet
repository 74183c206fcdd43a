// A heap of rows, which are numbered from 0, with the largest key on top.
//
// A row that meets an equal key on its way up is chained to that key's node. In a dense product
// most rows do, so the heap stays small and one pop returns many rows.

import ./terms { is_greater }

pub const no_row = -1

// A node has its key's first word, so most comparisons don't have to look anywhere else.
type Node { lead: u64, row: Int }

// `fixed` is the number of words in a key, which lets the compiler unroll every loop over them. If
// it's 0, that number is only known at run time.
pub type KeyHeap<fixed> {
  key_words: Size,
  keys: List<u64>,
  links: List<Int>,
  // The top is at 1, and node n's children are at 2n and 2n + 1.
  nodes: List<Node>,
  size: Size,
  // Where the last row went. The node there may have changed since, so this is only a guess.
  last_place: Size = 1,
}

pub fn KeyHeap.new(rows: Size, words: Size) -> KeyHeap<fixed> {
  require fixed == 0 or fixed == words

  KeyHeap {
    key_words: words,
    keys: List.filled(rows * words, u64(0)),
    links: List.filled(rows, no_row),
    nodes: List.filled(rows + 1, Node { lead: 0, row: no_row }),
    size: 0,
  }
}

pub inline fn KeyHeap.words(self) -> Size {
  if fixed > 0 { fixed } else { @key_words }
}

pub inline fn KeyHeap.is_empty(self) -> Bool { @size == 0 }

// A row's key may only be changed while the row is out of the heap.
pub inline fn KeyHeap.key(self, row: Int) -> edit [u64] {
  @keys[row * @words()..(row + 1) * @words()]
}

pub inline fn KeyHeap.top_key(self) -> [u64] {
  require not @is_empty()

  @key(@nodes[1].row)
}

// Returns the row that's chained after this one, or `no_row`.
pub inline fn KeyHeap.next_in_chain(self, row: Int) -> Int { @links[row] }

pub inline fn KeyHeap.push(edit self, row: Int) {
  node = Node { lead: @key(row)[0], row }

  // Rows that had the same key tend to have the same next key.
  if @last_place <= @size and @is_level(@nodes[@last_place], node) {
    return @chain(row, @last_place)
  }

  // Nothing moves until it's known that no node on the way up has the same key.
  var place = @size + 1
  while place > 1 and not @is_above(@nodes[place / 2], node) {
    place /= 2
    if @is_level(@nodes[place], node) { return @chain(row, place) }
  }

  @size += 1
  var hole = @size
  while hole > place {
    @nodes[hole] = @nodes[hole / 2]
    hole /= 2
  }

  @nodes[place] = node
  @links[row] = no_row
  @last_place = place
}

inline fn KeyHeap.chain(edit self, row: Int, place: Int) {
  @links[row] = @nodes[place].row
  @nodes[place].row = row
  @last_place = place
}

// Removes the top node, and returns the first row of its chain. Other nodes may have the same key.
pub inline fn KeyHeap.pop(edit self) -> Int {
  require not @is_empty()

  (top, last) = (@nodes[1], @nodes[@size])
  @size -= 1

  // The last node nearly always belongs near the bottom. So the hole goes all the way down, with
  // one comparison at each level, and that node rises from there.
  var hole = 1
  while 2 * hole < @size {
    child = 2 * hole + Int(@is_above(@nodes[2 * hole + 1], @nodes[2 * hole]))
    @nodes[hole] = @nodes[child]
    hole = child
  }

  if 2 * hole == @size {
    @nodes[hole] = @nodes[@size]
    hole = @size
  }

  while hole > 1 and @is_above(last, @nodes[hole / 2]) {
    @nodes[hole] = @nodes[hole / 2]
    hole /= 2
  }

  @nodes[hole] = last
  top.row
}

inline fn KeyHeap.is_above(self, a: Node, b: Node) -> Bool {
  if fixed == 1 or a.lead != b.lead { return a.lead > b.lead }
  is_greater(@key(a.row)[1..], @key(b.row)[1..])
}

inline fn KeyHeap.is_level(self, a: Node, b: Node) -> Bool {
  a.lead == b.lead and (fixed == 1 or @key(a.row)[1..] == @key(b.row)[1..])
}
