// "120" says that the items 1 and 2 are closer to each other than to 0. They're laid out in
// reverse.
fn sides_of(ties: Str) -> List<Side>? {
  triples = ties.words().map(word => Triple {
    first: word[0] - '0',
    second: word[1] - '0',
    odd: word[2] - '0',
    opinion: 0,
  })

  layout = Layout([4, 3, 2, 1, 0])
  cut = try Cut.of(triples, layout, Node { start: 1, end: 5, child_count: 2 }, left: 4, right: 1)
  List.filled_by(5, item => cut.side_of(Item(item), layout))
}

test "each side has the items that are tied to it" {
  expect sides_of("012 230") == [:left, :left, :right, :right, :outside]
  expect sides_of("013") == [:left, :left, :outside, :right, :outside]
}

test "a tie proves nothing if its odd one is outside the group" {
  expect sides_of(each("012", "014", "012 234")) is none
}
