// Each step is its new item, the earlier one that it's tied to, and the tie's odd one.
fn knot_of(steps: [(Item, Item, Item)]) -> Knot {
  Knot {
    seed: 0,
    steps: steps.map(((item, second, odd)) => {
      Step { item, tie: Triple { first: item, second, odd, opinion: 0 } }
    }),
  }
}

test "a knot that needs every step stays whole" {
  knot = knot_of([(1, 0, 3), (2, 1, 0), (3, 2, 1)])
  expect knot.tightened() == knot
}

test "steps that only lead to a conflict are left out, and the seed with them" {
  expect knot_of([(1, 0, 2), (2, 1, 3), (3, 1, 2)]).tightened().items() == [1, 2, 3]
}
