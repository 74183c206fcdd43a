// With so few values, nodes are often equal or absent.
type Node = Int where absent <= it < 20
type Rows = Int where 1 <= it <= 64

test "a tournament's top is the largest of its rows' nodes" (rows: Rows, steps: List<(u8, Node)>) {
  var heap = Tournament.new(rows), nodes = List.filled(rows, absent)
  for (choice, node) in steps {
    row = Int(choice) % rows
    heap.put(row, node, (a, b) => max(a, b))
    nodes[row] = node
    expect heap.top == nodes.max()
  }
}

fn check_vector_heap<vectors>(rows: Size, steps: [Node]) {
  var heap = VectorHeap<vectors>.new(rows), nodes = List.filled(rows, Int.max_value())
  for round in 0..rows + 2 {
    for node in steps {
      heap.replace_top(node + round % 3)
      nodes[rows - 1] = node + round % 3
      nodes.sort()
      expect heap.top == nodes[rows - 1]
    }
  }
}

test "a vector heap's top is the largest node that's left" (rows: Rows, steps: List<Node>) {
  check_vector_heap<2>(rows.ceil_div(4), steps)
  check_vector_heap<4>(rows.ceil_div(2), steps)
  check_vector_heap<8>(rows, steps)
}
