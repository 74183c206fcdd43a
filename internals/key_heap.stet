// Two heaps of rows, with the largest on top. Neither has a branch that depends on the nodes'
// order, since a processor can't predict those.
//
// A node is an Int whose high bits stand for its key, and whose low bits say where it came from. A
// negative one stands for a row that has nothing to offer.

pub const absent = -1

// The bits of a node that may be used.
pub const node_bits = 62

// A binary heap in which each row has a leaf of its own, and every other node is the larger of its
// two children. So a row's new node always rises by the same path.
pub type Tournament {
  // Node n's children are at 2n and 2n + 1, and the leaves are the second half.
  nodes: List<Int>,
  pub readonly top: Int,
}

// Returns how many bits it takes to tell this many things apart.
pub inline fn index_bits(count: Size) -> Int { u64(max(count, 1) - 1).bit_width() }

pub inline fn Tournament.new(rows: Size) -> Tournament {
  Tournament { nodes: List.filled(2 << index_bits(rows), absent), top: absent }
}

// Replaces a row's node.
pub inline fn Tournament.put(edit self, row: Int, node: Int, larger: fn(Int, Int) -> Int) {
  var place = @nodes.size / 2 + row, winner = node
  while place > 1 {
    @nodes[place] = winner
    winner = larger(winner, @nodes[place ^ 1])
    place >>= 1
  }

  @top = winner
}

pub const lanes = 8

// A heap of up to `lanes * vectors` nodes, which is small enough to keep fully sorted in vector
// registers. The nodes are dealt out to the vectors in turn, so that when they all move up a
// place, only one vector has to shift its lanes.
pub type VectorHeap<vectors> { nodes: [[Int; lanes]; vectors], pub readonly top: Int }

// The heap starts with `rows` placeholders on top, for the first nodes to replace.
pub inline fn VectorHeap.new(rows: Size) -> VectorHeap<vectors> {
  require vectors >= 2, rows <= lanes * vectors

  var nodes = [[absent; lanes]; vectors]
  for vector in 0..vectors {
    for lane in 0..lanes {
      nodes[vector][lane] = if lane * vectors + vector < rows { Int.max_value() } else { absent }
    }
  }

  VectorHeap { nodes, top: nodes[0][0] }
}

pub inline fn VectorHeap.replace_top(edit self, node: Int) {
  var shifted = [absent; lanes]
  for lane in 0..lanes {
    shifted[lane] = if lane + 1 < lanes { @nodes[0][(lane + 1) % lanes] } else { absent }
  }

  @top = max(node, @nodes[1][0])
  for vector in 0..vectors {
    for lane in 0..lanes {
      next = if vector + 1 < vectors { @nodes[(vector + 1) % vectors][lane] } else { shifted[lane] }
      @nodes[vector][lane] = max(min(@nodes[vector][lane], node), next)
    }
  }
}
