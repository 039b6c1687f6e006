// Checks that agreement finds the truth in studies where everyone slips, and how long that takes.

import closeness { Opinion, Statement, Tree, build_by_agreement, support, trim }
import random { Rng }
import unix { Process }

const time_limit = 10s

// Unlike the clock, this leaves out the time that other programs take.
fn cpu_time() -> Duration {
  :ok(user, _, _) = Process.resource_usage() else panic("a process can read its own usage")
  Duration.from_ms(user / 1000)
}

// Someone sorts 100 items into 10 piles, and sometimes picks a pile at random.
fn piles(random_percent: Int, edit rng: Rng) -> Tree {
  var sorted = List.filled(10, List<Tree>())
  for item in 0..100 {
    pile = if rng.below(100) < random_percent { rng.below(10) } else { item % 10 }
    sorted[pile].push(Tree.leaf("{item}"))
  }

  Tree.group(sorted.map(pile => Tree.group(pile)))
}

fn check_card_sort(edit rng: Rng) {
  truth = piles(0, edit rng)
  opinions = List.filled_by(50, _ => Opinion.tree(piles(15, edit rng)))
  start = cpu_time()
  tree = trim(build_by_agreement(opinions).tree, opinions, 50)
  if cpu_time() - start > time_limit { panic("a card sort took {cpu_time() - start}") }
  if not (tree.honors(truth) and truth.honors(tree)) { panic("these aren't the piles: {tree}") }
}

// Someone sorts 60 clear cards into 6 piles, and puts each vague one in any of them.
fn piles_with(vague: [Text], edit rng: Rng) -> Tree {
  var sorted = List.filled(6, List<Tree>())
  for item in 0..60 { sorted[item % 6].push(Tree.leaf("{item}")) }
  for item in vague { sorted[rng.below(6)].push(Tree.leaf(item)) }
  Tree.group(sorted.map(pile => Tree.group(pile)))
}

// Support finds the vague cards, and building again without them gives the true piles.
fn check_vague_cards(edit rng: Rng) {
  truth = piles_with([], edit rng)
  vague = List.filled_by(10, item => "vague {item}")
  opinions = List.filled_by(30, _ => Opinion.tree(piles_with(vague, edit rng)))
  first = build_by_agreement(opinions).tree
  worst = support(first, opinions).items.sorted_by(entry => -entry.broken).map(entry => entry.item)
  tree = trim(build_by_agreement(opinions, leave_out: worst[..10]).tree, opinions, 50)
  if tree != truth { panic("these aren't the clear cards' piles: {tree}") }
}

fn hidden_tree(edit rng: Rng) -> Tree {
  var parts = List.filled_by(200, item => Tree.leaf("{item}"))
  while parts.size > 1 {
    rng.shuffle(edit parts)
    pair = parts.split_off(parts.size - 2)
    parts.push(Tree.group(pair))
  }

  parts[0]
}

fn answer_about(hidden: Tree, edit rng: Rng) -> Opinion {
  is_random = rng.below(10) == 0
  loop {
    names = List.filled_by(3, _ => "{rng.below(hidden.items.size)}")
    statement = Statement(names[0], names[1], names[2]) catch _ { continue }
    if is_random or hidden.satisfies(statement) { return Opinion { content: :answer(statement) } }
  }
}

fn check_answers(edit rng: Rng) {
  hidden = hidden_tree(edit rng)
  opinions = List.filled_by(20_000, _ => answer_about(hidden, edit rng))
  start = cpu_time()
  tree = build_by_agreement(opinions).tree
  if cpu_time() - start > time_limit { panic("the answers took {cpu_time() - start}") }
  truths = hidden.statements()
  found = truths.count(statement => tree.satisfies(statement))
  if found * 100 < truths.size * 95 { panic("it only has {found} of {truths.size} statements") }
}

fn main() {
  for seed in 0..3 {
    var rng = random.new(u64(seed))
    check_card_sort(edit rng)
    check_answers(edit rng)
    check_vague_cards(edit rng)
  }
}
