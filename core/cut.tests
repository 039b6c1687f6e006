// Each tie is a pair and its odd one. The items are laid out in reverse.
fn sides_of(ties: [(Item, Item, Item)]) -> List<Side>? {
  triples = ties.map(((first, second, odd)) => Triple { first, second, odd, opinion: 0 })
  layout = Layout([4, 3, 2, 1, 0])
  cut = try Cut.of(triples, layout, Node { start: 1, end: 5, child_count: 2 }, left: 4, right: 1)
  List.filled_by(5, item => cut.side_of(Item(item), layout))
}

test "each side has the items that are tied to it" {
  expect sides_of([(0, 1, 2), (2, 3, 0)]) == [:left, :left, :right, :right, :outside]
  expect sides_of([(0, 1, 3)]) == [:left, :left, :outside, :right, :outside]
}

test "a tie proves nothing if its odd one is outside the group" {
  expect sides_of([(0, 1, 2)]) is none
  expect sides_of([(0, 1, 4)]) is none
  expect sides_of([(0, 1, 2), (2, 3, 4)]) is none
}
