import closeness { build, build_dropping_conflicts }
import ./model { Fact, World, fact_of, groups_of, trees_satisfying }

fn check_dropping(world: World) {
  opinions = world.opinions
  compromise = build_dropping_conflicts(opinions)
  groups = groups_of(compromise.tree)
  dropped = compromise.dropped.list()
  expect compromise.tree.items.sorted() == world.items.keys().sorted()
  expect dropped.map(citation => (-opinions[citation.opinion].trust, citation.opinion)).is_sorted()
  if dropped.is_empty() { expect compromise.tree == build(opinions) }

  for at, opinion in opinions {
    // What's reported is exactly what the tree breaks.
    broken = world.facts[at].filter(fact => not fact.holds_in(groups))
    reported = dropped.filter(citation => citation.opinion == at)
    expect reported.size == broken.size and compromise.dropped.count_by_opinion[at] == broken.size
    expect Set.of(reported.map(citation => fact_of(citation.statement))) == Set.of(broken)
    if broken.is_empty() { continue }

    // Giving up all that ranks lower wouldn't have saved any of them.
    var kept_above = List<Fact>()
    for other_at, other in opinions {
      if other.trust > opinion.trust or (other.trust == opinion.trust and other_at <= at) {
        kept_above.extend(world.facts[other_at].filter(fact => fact.holds_in(groups)))
      }
    }

    expect not trees_satisfying(kept_above).any(tree => broken.any(fact => fact.holds_in(tree)))
  }
}

test "a statement is only dropped when no tree has it with the kept ones that outrank it" {
  first = each(0..10) * 300
  for seed in first..first + 300 { check_dropping(World.generate(seed)) }
}
