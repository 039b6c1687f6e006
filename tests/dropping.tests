import closeness { Opinion, Statement, Tangle, Tree, build, build_dropping_conflicts }
import random
import ./model { Fact, World, fact_of, groups_of, trees_satisfying }

fn check_dropping(world: World) {
  opinions = world.opinions
  compromise = build_dropping_conflicts(opinions)
  groups = groups_of(compromise.tree)
  dropped = compromise.dropped.list()
  expect compromise.tree.items.sorted() == world.items.keys().sorted()
  expect dropped.map(citation => (-opinions[citation.opinion].trust, citation.opinion)).is_sorted()
  if dropped.is_empty() { expect compromise.tree == build(opinions) }

  for at, opinion in opinions {
    // What's reported is exactly what the tree breaks.
    broken = world.facts[at].filter(fact => not fact.holds_in(groups))
    reported = dropped.filter(citation => citation.opinion == at)
    expect reported.size == broken.size and compromise.dropped.count_by_opinion[at] == broken.size
    expect Set.of(reported.map(citation => fact_of(citation.statement))) == Set.of(broken)
    if broken.is_empty() { continue }

    // Giving up all that ranks lower wouldn't have saved any of them.
    var kept_above = List<Fact>()
    for other_at, other in opinions {
      if other.trust > opinion.trust or (other.trust == opinion.trust and other_at <= at) {
        kept_above.extend(world.facts[other_at].filter(fact => fact.holds_in(groups)))
      }
    }

    expect not trees_satisfying(kept_above).any(tree => broken.any(fact => fact.holds_in(tree)))
  }
}

test "a statement is only dropped when no tree has it with the kept ones that outrank it" {
  first = each(0..10) * 300
  for seed in first..first + 300 { check_dropping(World.generate(seed)) }
}

fn random_tree(names: [Text], edit rng: random.Rng) -> Tree {
  var parts = names.map(name => Tree.leaf(name))
  while parts.size > 1 {
    rng.shuffle(edit parts)
    members = parts.split_off(parts.size - min(2 + rng.below(3), parts.size))
    parts.push(Tree.group(members))
  }

  parts[0]
}

// Six items are too few for long batches or many remembered splits. Here `build` is the judge,
// since both of its outcomes are checked.
test "the same holds of larger collections" {
  var rng = random.new(u64(each(0..12))), opinions = List<Opinion>()
  var names = List.filled_by(10 + rng.below(50), item => "{item}")
  for _ in 0..400 {
    rng.shuffle(edit names)
    size = if rng.below(50) == 0 { 10 } else { 3 }
    opinions.push(
      if size == 3 and rng.below(10) > 0 {
        Opinion.answer(names[0], names[1], names[2])
      } else {
        Opinion.tree(random_tree(names[..size], edit rng))
      }
    )
  }

  compromise = build_dropping_conflicts(opinions)
  var kept = List<Opinion>(), broken = Set<(Int, Statement)>()
  for at, opinion in opinions {
    made: List<Statement> = match opinion.content {
      :tree(tree) => tree.statements()
      :answer(answer) => [answer]
    }

    for statement in made {
      if compromise.tree.satisfies(statement) { kept.push(Opinion { content: :answer(statement) }) }
    }

    for statement in made {
      if compromise.tree.satisfies(statement) { continue }
      broken.add((at, statement))
      expect build(kept + [Opinion { content: :answer(statement) }]) fails Tangle { .. }
    }
  }

  reported = compromise.dropped.list().map(citation => (Int(citation.opinion), citation.statement))
  expect reported.size == broken.size and Set.of(reported) == broken
}
