// Judges agreement on made-up opinions, by listing every statement and trying every move.

import closeness { Branch, Opinion, Statement, Tangle, Tree, build, build_by_agreement }
import random { Rng }
import /test/helpers/samples { random_tree }
import ./made_up { random_opinions, statements_of }
import ./model { Fact, Groups, bits_of, fact_of, groups_of }
import ./study { Study }

fn any_opinions(edit rng: Rng) -> List<Opinion> {
  item_count = 3 + rng.below(8)
  random_opinions(item_count, edit rng)
}

// What the tree keeps of the opinions that have at least this trust, as answers.
fn kept_answers(tree: Tree, opinions: [Opinion], trust: Int) -> List<Opinion> {
  made = Set.of(opinions.filter(opinion => opinion.trust >= trust).flat_map(statements_of))
  made.keys().filter(said => tree.satisfies(said)).map(said => Opinion { content: :answer(said) })
}

fn losses_of(opinions: [Opinion]) -> List<Set<Statement>> {
  var losses = List.filled(opinions.size, Set<Statement>())
  for lost in build_by_agreement(opinions).dropped.list() {
    expect not losses[lost.opinion].has(lost.statement)
    losses[lost.opinion].add(lost.statement)
  }

  losses
}

test "what's dropped is what the tree breaks, and conflicts with what's kept" (seed: u64) {
  var rng = random.new(seed)
  opinions = any_opinions(edit rng)
  agreed = build_by_agreement(opinions)
  expect agreed.dropped.list()
    .map(lost => (-opinions[lost.opinion].trust, lost.opinion))
    .is_sorted()
  for at, losses in losses_of(opinions) {
    expect losses
      == Set.of(statements_of(opinions[at]).filter(said => not agreed.tree.satisfies(said)))
    kept = kept_answers(agreed.tree, opinions, opinions[at].trust)
    for lost in losses {
      expect build(kept + [Opinion { content: :answer(lost) }]) fails Tangle { .. }
    }
  }
}

test "the tree is what the kept statements build, in order of first mention" (seed: u64) {
  var rng = random.new(seed)
  opinions = any_opinions(edit rng)
  tree = build_by_agreement(opinions).tree
  mentions =
    opinions.flat_map(opinion => opinion.items()).map(item => Opinion.tree(Tree.leaf(item)))
  expect tree == build(mentions + kept_answers(tree, opinions, Int.min_value()))
}

test "without conflicts, the tree is the one that build gives" (seed: u64) {
  var rng = random.new(seed), opinions = List<Opinion>()
  for opinion in any_opinions(edit rng) {
    _ = build(opinions + [opinion]) catch _ { continue }
    opinions.push(opinion)
  }

  agreed = build_by_agreement(opinions)
  expect agreed.tree == build(opinions) and agreed.dropped.count() == 0
}

// Every tree that moving one item gives. It joins all the groups around some branch, and that
// branch either takes it in or is also kept as it was.
fn one_move_away(tree: Tree) -> List<Groups> {
  var trees = List<Groups>()
  for item in tree.items {
    bit = bits_of([item])
    rest = (groups_of(tree) + [bits_of(tree.items)]).map(group => group & ~bit)
    for branch in rest.filter(group => group != 0) {
      into = rest.map(group => if group & branch == branch { group | bit } else { group })
      trees.extend([into + [branch], into])
    }
  }

  trees
}

test "no move of one item keeps more of the lowest trust for free" (seed: u64) {
  var rng = random.new(seed), lowest = Map<Fact, Int>()
  opinions = any_opinions(edit rng)
  tree = build_by_agreement(opinions).tree
  trust = opinions.map(opinion => opinion.trust).min() else panic("there are some")
  for said in opinions.filter(opinion => opinion.trust == trust).flat_map(statements_of) {
    lowest.increment(fact_of(said))
  }

  fixed = kept_answers(tree, opinions, trust + 1).flat_map(statements_of).map(fact_of)
  best = score(groups_of(tree), lowest)
  for rival in one_move_away(tree) {
    expect fixed.any(fact => not fact.holds_in(rival)) or score(rival, lowest) <= best
  }
}

fn score(groups: Groups, counts: Map<Fact, Int>) -> Int {
  counts.map((fact, count) => count * Int(fact.holds_in(groups))).sum()
}

test "the model tries every move" {
  trees = one_move_away(Tree.parse("((0, 1), 2)"))
  pairs = trees.map(groups => Set.of(groups.filter(group => group is 3 | 5 | 6)).keys())
  expect Set.of(pairs).keys().sorted() == [[], [3], [5], [6]]
}

fn shuffled(branch: Branch, edit rng: Rng) -> Tree {
  if branch.items() is [item] { return Tree.leaf(item) }

  // allow(may-not-terminate): a child has fewer items than its parent.
  var children = branch.children().map(child => shuffled(child, edit rng))
  rng.shuffle(edit children)
  Tree.group(children)
}

// The same opinion, without its author, and with its branches in any order.
fn reworded(opinion: Opinion, edit rng: Rng) -> Opinion {
  :tree(tree) = opinion.content else return Opinion { ..opinion, author: "" }
  Opinion.tree(shuffled(tree.root() else panic("it has items"), edit rng), trust: opinion.trust)
}

test "order and authors have no say in the groups, or in what each opinion loses" (seed: u64) {
  var rng = random.new(seed)
  opinions = any_opinions(edit rng)
  var order = List.filled_by(opinions.size, at => at)
  rng.shuffle(edit order)
  others = order.map(at => reworded(opinions[at], edit rng))
  losses = losses_of(opinions)
  expect losses_of(others) == order.map(at => losses[at])
  expect groups_of(build_by_agreement(others).tree).sorted()
    == groups_of(build_by_agreement(opinions).tree).sorted()
}

test "an opinion loses the same statements, whatever less trusted ones say" (seed: u64) {
  var rng = random.new(seed)
  trusted = any_opinions(edit rng)
  weak = any_opinions(edit rng).map(opinion => Opinion { ..opinion, trust: opinion.trust - 3 })
  expect losses_of(weak + trusted)[weak.size..] == losses_of(trusted)
}

test "in larger studies too, neither order nor the least trusted change what's lost" {
  set_time_limit(120s)
  var rng = random.new(u64(each(0..3)))
  var study = if each(true, false) {
    Study.of_card_sorts(60, 20, edit rng)
  } else {
    Study.of_overlapping_trees(50, 16, edit rng)
  }

  study.add_guesses(100, edit rng)
  ranked = study.opinions.sorted_by(opinion => -opinion.trust)
  losses = losses_of(ranked)
  expect losses_of(ranked.reversed()) == losses.reversed()
  trusted = ranked.filter(opinion => opinion.trust > 0)
  expect losses_of(trusted) == losses[..trusted.size]
}

// A few answers and trees that one hidden tree satisfies.
fn agreeing_opinions(names: [Text], edit rng: Rng) -> List<Opinion> {
  hidden = Opinion.tree(random_tree(names, edit rng))
  made = statements_of(hidden)
  List.filled_by(min(made.size, names.size - rng.below(3)), _ => {
    if rng.below(10) > 0 {
      return Opinion { content: :answer(made[rng.below(made.size)]) }
    }

    Opinion.tree(build([hidden], leave_out: names.filter(_ => rng.below(3) == 0)))
  })
}

// Another person makes the same statements, perhaps in other words.
fn echo_of(opinion: Opinion, edit rng: Rng) -> Opinion {
  if statements_of(opinion).is_empty() or rng.below(2) == 0 { return opinion }
  Opinion { ..reworded(Opinion.tree(build([opinion])), edit rng), author: "echo" }
}

// A crowd that agrees, some dissenters who may be repeated too, and a few of other trusts.
fn crowded_opinions(edit rng: Rng) -> List<Opinion> {
  var names = List.filled_by(5 + rng.below(4), item => "{item}"), opinions = List<Opinion>()
  for opinion in agreeing_opinions(names, edit rng) {
    for _ in 0..8 + rng.below(4) { opinions.push(echo_of(opinion, edit rng)) }
  }

  for _ in 0..1 + rng.below(4) {
    trust = if rng.below(4) == 0 { rng.below(3) - 1 } else { 0 }
    rng.shuffle(edit names)
    dissent = random_tree(names[..3 + rng.below(4) / 3], edit rng)
    opinions.grow_by(1 + rng.below(2), Opinion.tree(dissent, trust: trust))
  }

  rng.shuffle(edit opinions)
  opinions
}

fn check_crowds(opinions: [Opinion]) {
  agreed = build_by_agreement(opinions)
  for trust, peers in opinions.group_by(opinion => opinion.trust) {
    lost = agreed.dropped.list().count(citation => opinions[citation.opinion].trust == trust)
    above = kept_answers(agreed.tree, opinions, trust + 1)
    made = peers.map(opinion => Set.of(statements_of(opinion)))
    copies = made.map(own => made.count(other => other == own))
    for least in Set.of(copies) {
      var often = copy above, rarer_statements = 0
      for at, opinion in peers {
        if copies[at] >= least { often.push(opinion) } else { rarer_statements += made[at].size }
      }

      _ = build(often) catch _ { continue }
      expect lost <= rarer_statements
    }
  }
}

test "if its common opinions can all hold, a trust loses no more than the rest say" (seed: u64) {
  var rng = random.new(seed)
  check_crowds(any_opinions(edit rng))
  for _ in 0..10 { check_crowds(crowded_opinions(edit rng)) }
}
