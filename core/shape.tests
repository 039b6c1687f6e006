// ((0, 1), 2, (3, 4)), whose groups are the nodes 2, 6 and 7.
fn sample() -> Shape {
  var shape = Shape.new()
  for size in [2, 1, 2] {
    for _ in 0..size { shape.add_leaf() }
    shape.join(size)
  }

  shape.join(3)
  shape
}

test "children are listed from left to right" {
  expect sample().children(7) == [2, 3, 6]
  expect sample().children(6) == [4, 5]
  expect sample().children(3).is_empty()
}

test "the common ancestor is the lowest one" {
  expect sample().common_ancestor(1, 0) == 2
  expect sample().common_ancestor(1, 3) == 7
  expect sample().common_ancestor(2, 2) == 3
}
