import ./constraint { Constraint }
import ./divide { Group, divide }

// "120" says that the items 1 and 2 are closer to each other than to 0.
fn triple_of(word: Str) -> Triple {
  Triple { first: word[0] - '0', second: word[1] - '0', odd: word[2] - '0', opinion: 0 }
}

fn division_of(kept: Str) -> Division {
  divide(
    Group.of(5, kept.words().map(word => Constraint.triple(triple_of(word)))),
    with_links: true,
  )
}

test "a fork only rules out what would tie its children together, apart from one of its items" {
  var ledger = Ledger(division_of("012 023"))  // (((0, 1), 2), 3, 4)
  expect ledger.accepts(triple_of(each("021", "210")), :fork(4))
  expect not ledger.accepts(triple_of(each("012", "023", "031")), :fork(4))
  expect ledger.account.premises.keys() == [triple_of("012")]
}

test "a node with three children is no reason" {
  var ledger = Ledger(division_of("012 023"))
  expect not ledger.accepts(triple_of("034"), :fork(7))
}

test "a group that nothing ties is no reason, though the last division's was" {
  var division = division_of("012 023"), ledger = Ledger(division)
  ledger.give_up(triple_of("021"), :fork(4))
  division.links[1] = none
  ledger.move_to(division)
  expect not ledger.accepts(triple_of("021"), :fork(4))
}

test "a split is a reason once a conflict has shown it" {
  var ledger = Ledger(division_of("012"))
  expect not ledger.accepts(triple_of("120"), :split)
  _ = division_of("012 021") catch stuck { ledger.learn(stuck, triple_of("021")) }
  expect ledger.accepts(triple_of("120"), :split)
  expect not ledger.accepts(triple_of(each("123", "102")), :split)
}
