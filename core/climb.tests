import ./numbered { division_of, outline_of, tree_of }
import ./tree { Tree }

// Agreement always starts a climb from a tree of all the items.
type WrongItems {}

fn climbed(start: Str, said: [Str], fixed: [Str] = []) -> Text? {
  tree = Tree.parse(start)
  for text in said + fixed {
    if Set.of(Tree.parse(text).items) != Set.of(tree.items) { fail WrongItems {} }
  }

  division = division_of(tree)
  better = try climb(division, voters_of(said, division), voters_of(fixed, division))
  "{tree_of(better)}"
}

fn voters_of(trees: [Str], division: Division) -> Voters {
  Voters(trees.map(text => outline_of(Tree.parse(text))), division.items.size)
}

test "a majority moves an item, and a tie doesn't" {
  (one, other) = ("((0, 2), 1)", "((0, 1), 2)")
  expect climbed(one, [one, other, other]) == "(2, (1, 0))"
  expect climbed(one, [one, other]) is none
}

test "no majority moves an item against what's fixed" {
  (one, other) = ("((0, 2), 1)", "((0, 1), 2)")
  expect climbed(one, [other, other], fixed: [one]) is none
}

test "a misplaced group moves whole" {
  said = "(((0, 1, 2, 3), (4, 5, 6, 7)), (8, 9, 10, 11))"
  expect climbed("(((0, 1, 2, 3), (8, 9, 10, 11)), (4, 5, 6, 7))", [said])
    == "((8, 9, 10, 11), ((4, 5, 6, 7), (0, 1, 2, 3)))"
}
