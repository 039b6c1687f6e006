import random
import /test/helpers/samples { random_tree }
import ./numbered { division_of, outline_of, tree_of }

test "following a guide keeps all that it satisfies, and drops just what's broken" (seed: u64) {
  var rng = random.new(seed), sieve = Sieve.new()
  names = List.filled_by(3 + rng.below(12), item => "{item}")
  (said, guide) = (random_tree(names, edit rng), random_tree(names, edit rng))
  sieve.follow(Guide(division_of(guide)), [Constraint.of_tree(outline_of(said))])
  tree = tree_of(sieve.ledger.division)
  broken = said.statements().filter(statement => not tree.satisfies(statement))
  expect not broken.any(statement => guide.satisfies(statement))

  dropped = sieve.into_selection().ledger.into_account().into_dropped()
  expect dropped.size == broken.size
  expect Set.of(dropped.map(triple => triple.citation(names, "").statement)) == Set.of(broken)
}
