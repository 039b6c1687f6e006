import closeness { build }
import ./model { World, bits_of, fact_of, groups_of, trees_satisfying }

// Returns whether there was a tree.
fn check_build(world: World) -> Bool {
  facts = world.facts.flat_map(made => made)
  tree = build(world.opinions) catch tangle {
    cited = tangle.citations.map(citation => fact_of(citation.statement))
    expect trees_satisfying(facts).is_empty() and trees_satisfying(cited).is_empty()
    expect Set.of(tangle.items).size == tangle.items.size
    for at, fact in cited {
      expect world.facts[tangle.citations[at].opinion].has(fact)
      expect (fact.pair | fact.odd) & ~bits_of(tangle.items) == 0
    }

    return false
  }

  groups = groups_of(tree)
  expect tree.items.sorted() == world.items.keys().sorted()
  expect facts.all(fact => fact.holds_in(groups))

  // No group is made up: without any one of them, a statement would break.
  for group in groups.filter(bits => bits & (bits - 1) != 0) {
    expect not facts.all(fact => fact.holds_in(groups.filter(other => other != group)))
  }

  true
}

test "build agrees with a search of all trees" {
  first = each(0..10) * 300
  var built = 0
  for seed in first..first + 300 { built += Int(check_build(World.generate(seed))) }
  expect 75 < built < 225  // Both outcomes are common.
}

test "a tree makes the model's statements, and honors a tree when it makes all of that one's" {
  for seed in 0..1000 {
    world = World.generate(seed)
    for at, opinion in world.opinions {
      :tree(tree) = opinion.content else continue
      made = Set.of(world.facts[at])
      listed = tree.statements().map(fact_of)
      expect listed.size == made.size and Set.of(listed) == made
      for other_at, other in world.opinions {
        has_items = other.items().all(item => tree.items.has(item))
        expect other.is_honored_by(tree)
          == (has_items and made.has_all(Set.of(world.facts[other_at])))
      }
    }
  }
}
