import random
import /test/helpers/samples { random_tree }
import ./numbered { division_of, outline_of, tree_of }
import ./tree { Tree }

test "a branch goes into a group or beside a branch, and leaves no group of one" {
  division = division_of(Tree.parse("((0, 1), (2, 3, 4))"))  // The groups are nodes 2, 6 and 7.
  expect "{tree_of(moved(division, 0, :into(6)))}" == "(1, (2, 3, 4, 0))"
  expect "{tree_of(moved(division, 3, :into(7)))}" == "((0, 1), (3, 4), 2)"
  expect "{tree_of(moved(division, 3, :beside(7)))}" == "(((0, 1), (3, 4)), 2)"
  expect "{tree_of(moved(division, 2, :beside(4)))}" == "(2, (3, (0, 1)), 4)"
}

fn score(tree: Tree, said: [Tree]) -> Int {
  said.sum(partial => partial.statements().count(statement => tree.satisfies(statement)))
}

test "each gain is what making that move would change" (seed: u64) {
  var rng = random.new(seed)
  names = List.filled_by(3 + rng.below(7), item => "{item}")
  said = List.filled_by(3, _ => random_tree(names[rng.below(3)..], edit rng))
  voters = Voters(said.map(outline_of), names.size)
  tree = random_tree(names, edit rng)
  (division, nodes) = (division_of(tree), tree.shape.nodes)
  expect voters.score(division) == score(tree, said)
  for branch, moving in nodes[..nodes.size - 1] {
    gains = voters.gains(division, Layout(division.items), branch)
    for at, node in nodes {
      if moving.start <= node.start and node.end <= moving.end { continue }
      for place in [Place.beside(at), :into(at)].first_items(1 + node.child_count) {
        after = tree_of(moved(division, branch, place))
        expect gains.at(place) == score(after, said) - score(tree, said)
      }
    }
  }
}
