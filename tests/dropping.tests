import closeness { Opinion, Statement, Tangle, Tree, build, build_dropping_conflicts }
import random
import /test/helpers/samples { random_tree }
import ./made_up { statements_of }
import ./model { Fact, World, fact_of, groups_of, trees_satisfying }

fn check_dropping(world: World) {
  opinions = world.opinions
  compromise = build_dropping_conflicts(opinions)
  groups = groups_of(compromise.tree)
  dropped = compromise.dropped.list()
  expect compromise.tree.items.sorted() == world.items.keys().sorted()
  expect dropped.map(citation => (-opinions[citation.opinion].trust, citation.opinion)).is_sorted()
  if dropped.is_empty() { expect compromise.tree == build(opinions) }

  for at, opinion in opinions {
    // What's reported is exactly what the tree breaks.
    broken = world.facts[at].filter(fact => not fact.holds_in(groups))
    reported = dropped.filter(citation => citation.opinion == at)
    expect reported.size == broken.size and compromise.dropped.count_by_opinion[at] == broken.size
    expect Set.of(reported.map(citation => fact_of(citation.statement))) == Set.of(broken)
    if broken.is_empty() { continue }

    // Giving up all that ranks lower wouldn't have saved any of them.
    var kept_above = List<Fact>()
    for other_at, other in opinions {
      if other.trust > opinion.trust or (other.trust == opinion.trust and other_at <= at) {
        kept_above.extend(world.facts[other_at].filter(fact => fact.holds_in(groups)))
      }
    }

    expect not trees_satisfying(kept_above).any(tree => broken.any(fact => fact.holds_in(tree)))
  }
}

test "a statement is only dropped when no tree has it with the kept ones that outrank it" {
  first = each(0..10) * 300
  for seed in first..first + 300 { check_dropping(World.generate(seed)) }
}

// Six items are too few for long batches or many remembered splits. Here `build` is the judge,
// since both of its outcomes are checked.
test "the same holds of larger collections" {
  var rng = random.new(u64(each(0..12))), opinions = List<Opinion>()
  var names = List.filled_by(10 + rng.below(50), item => "{item}")
  for _ in 0..400 {
    rng.shuffle(edit names)
    size = if rng.below(50) == 0 { 10 } else { 3 }
    opinions.push(
      if size == 3 and rng.below(10) > 0 {
        Opinion.answer(names[0], names[1], names[2])
      } else {
        Opinion.tree(random_tree(names[..size], edit rng))
      }
    )
  }

  compromise = build_dropping_conflicts(opinions)
  var kept = List<Opinion>(), broken = Set<(Int, Statement)>()
  for at, opinion in opinions {
    made = statements_of(opinion)
    for statement in made {
      if compromise.tree.satisfies(statement) { kept.push(Opinion { content: :answer(statement) }) }
    }

    for statement in made {
      if compromise.tree.satisfies(statement) { continue }
      broken.add((at, statement))
      expect build(kept + [Opinion { content: :answer(statement) }]) fails Tangle { .. }
    }
  }

  reported = compromise.dropped.list().map(citation => (Int(citation.opinion), citation.statement))
  expect reported.size == broken.size and Set.of(reported) == broken
}

// What each opinion loses, in the order that it's listed.
fn losses_of(opinions: [Opinion]) -> List<List<Statement>> {
  var losses = List.filled(opinions.size, List<Statement>())
  for lost in build_dropping_conflicts(opinions).dropped.list() {
    losses[lost.opinion].push(lost.statement)
  }

  losses
}

// Answers and trees, from the most trusted down. The weaker ones know of more items.
fn ranked_opinions(edit rng: random.Rng) -> List<Opinion> {
  var names = List.filled_by(4 + rng.below(9), item => "{item}"), trust = 0
  List.filled_by(3 + rng.below(25), _ => {
    if rng.below(8) == 0 { names.push("{names.size}") }
    rng.shuffle(edit names)
    trust -= rng.below(2)
    if rng.below(6) > 0 {
      return Opinion.answer(names[0], names[1], names[2], trust: trust)
    }

    Opinion.tree(random_tree(names[rng.below(4)..], edit rng), trust: trust)
  })
}

test "an opinion loses the same statements, whatever ranks below it" (seed: u64) {
  var rng = random.new(seed)
  for _ in 0..10 {
    ranked = ranked_opinions(edit rng)
    alone = losses_of(ranked[..1 + rng.below(ranked.size)])

    // The levels of trust are passed in any order, which leaves every rank as it is.
    places = List.filled_by(ranked.size + 1, _ => rng.below(100))
    ranks = List.filled_by(ranked.size, rank => rank).sorted_by(rank => places[-ranked[rank].trust])
    for at, losses in losses_of(ranks.map(rank => ranked[rank])) {
      if ranks[at] < alone.size { expect losses == alone[ranks[at]] }
    }
  }
}

fn as_tree(said: Statement, edit rng: random.Rng) -> Tree {
  var pair = [said.first, said.second].map(item => Tree.leaf(item))
  rng.shuffle(edit pair)
  var branches = [Tree.group(pair), Tree.leaf(said.odd)]
  rng.shuffle(edit branches)
  Tree.group(branches)
}

test "answers lose the same statements when any of them are written as trees" (seed: u64) {
  var rng = random.new(seed), names = List.filled_by(3 + rng.below(12), item => "{item}")
  var answers = List<Opinion>(), mixed = List<Opinion>()
  for _ in 0..rng.below(80) {
    rng.shuffle(edit names)
    (said, trust) = (Statement(names[0], names[1], names[2]), rng.below(2))
    answer = Opinion { content: :answer(said), trust }
    mixed.push(
      if rng.below(4) == 0 { answer } else { Opinion.tree(as_tree(said, edit rng), trust: trust) }
    )
    answers.push(answer)
  }

  expect losses_of(mixed) == losses_of(answers)

  // Small trees take another path when a larger one ranks below them.
  mixed.push(Opinion.tree(random_tree(names, edit rng)))
  expect losses_of(mixed)[..answers.size] == losses_of(answers)
}

test "branches are in the order that their items were first mentioned" (seed: u64) {
  var rng = random.new(seed), opinions = ranked_opinions(edit rng)
  rng.shuffle(edit opinions)
  mentions = opinions.flat_map(opinion => opinion.items())
  tree = build_dropping_conflicts(opinions).tree
  var waiting = List.filled(1, tree.root() else panic("it has items"))
  while waiting.pop() is some(branch) {
    children = branch.children()
    firsts = children.filter_map(child => mentions.find_where(item => child.items().has(item)))
    expect firsts.is_sorted()
    waiting.append(children)
  }
}
