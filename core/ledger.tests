import ./constraint { Constraint, Item }
import ./divide { Group, divide }

fn triple(first: Item, second: Item, odd: Item) -> Triple {
  Triple { first, second, odd, opinion: 0 }
}

fn division_of(kept: [(Item, Item, Item)]) -> Division {
  constraints = kept.map(((first, second, odd)) => Constraint.triple(triple(first, second, odd)))
  divide(Group.of(5, constraints), with_links: true)
}

test "a fork only rules out what would tie its children together, apart from one of its items" {
  var ledger = Ledger(division_of([(0, 1, 2), (0, 2, 3)]))  // (((0, 1), 2), 3, 4)
  expect ledger.accepts(each(triple(0, 2, 1), triple(2, 1, 0)), :fork(4))
  expect not ledger.accepts(each(triple(0, 1, 2), triple(0, 2, 3), triple(0, 3, 1)), :fork(4))
  expect ledger.account.premises.keys() == [triple(0, 1, 2)]
}

test "a node with three children is no reason" {
  var ledger = Ledger(division_of([(0, 1, 2), (0, 2, 3)]))
  expect not ledger.accepts(triple(0, 3, 4), :fork(7))
}

test "a group that nothing ties is no reason, though the last division's was" {
  var division = division_of([(0, 1, 2), (0, 2, 3)]), ledger = Ledger(division)
  ledger.give_up(triple(0, 2, 1), :fork(4))
  division.links[1] = none
  ledger.move_to(division)
  expect not ledger.accepts(triple(0, 2, 1), :fork(4))
}

test "a split is a reason once a conflict has shown it" {
  var ledger = Ledger(division_of([(0, 1, 2)]))
  expect not ledger.accepts(triple(1, 2, 0), :split)
  _ = division_of([(0, 1, 2), (0, 2, 1)]) catch stuck { ledger.learn(stuck, triple(0, 2, 1)) }
  expect ledger.accepts(triple(1, 2, 0), :split)
  expect not ledger.accepts(each(triple(1, 2, 3), triple(1, 0, 2)), :split)
}
