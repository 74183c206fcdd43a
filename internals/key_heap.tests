// With so few values, keys are often equal, or differ only in their last word.
type Word = u64 where it < 4
type Step = push(Word, Word) | pop

fn check_against_list<fixed>(steps: [Step], words: Size) {
  var heap = KeyHeap<fixed>.new(steps.size, words), waiting = Map<Int, List<u64>>()
  for row, step in steps {
    match step {
      :push(first, last) => {
        heap.key(row)[words - 1] = last
        heap.key(row)[0] = first
        heap.push(row)
        waiting[row] = copy heap.key(row)
      }
      :pop => if not waiting.is_empty() { check_pop(edit heap, edit waiting) }
    }
  }

  while not waiting.is_empty() { check_pop(edit heap, edit waiting) }
  expect heap.is_empty()
}

fn check_pop<fixed>(edit heap: KeyHeap<fixed>, edit waiting: Map<Int, List<u64>>) {
  largest = waiting.values().sorted()[waiting.size - 1]
  expect heap.top_key() == largest
  var row = heap.pop()
  while row != no_row {
    expect waiting.swap_remove(row) == largest
    row = heap.next_in_chain(row)
  }
}

test "each row comes out once, when its key is the largest" (steps: List<Step>) {
  check_against_list<1>(steps, 1)
  check_against_list<2>(steps, 2)
  check_against_list<0>(steps, 3)
}

test "rows with the same key share a node" {
  var heap = KeyHeap<1>.new(100, 1)
  for row in 0..100 { heap.push(row) }
  expect heap.size == 1
}
