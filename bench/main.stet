// Times the package on made-up opinions about one hidden tree.

import closeness { Opinion, Statement, Tree, build, build_by_agreement, build_dropping_conflicts }
import random { Rng }

type Workload =
  | agreeing    // Three copies of one tree.
  | chain       // One tree that's as deep as it can be.
  | piles       // One tree with piles of ten items, and a trusted answer that contradicts it.
  | corrected   // One binary tree, and a trusted answer that contradicts it.
  | deep        // The same, but the tree is a chain.
  | unrelated   // Two trees that have nothing in common but their items.
  | card_sorts  // Twenty people's piles, each with one item in twenty misplaced.
  | survey      // Forty people for each item. Each sorts ten of them, and misplaces one in ten.
  | answers     // Fifty answers for each item, of which five in all are random.
  | noisy       // The same, but a fifth of them are random.
  | study       // Fifty people's piles, each with 15% of the items put in any pile.
  | poll        // A hundred answers for each item, of which a tenth are random.

fn group(members: [Tree]) -> Tree {
  Tree.group(members) catch e { panic("{e}") }
}

fn binary_tree(size: Size, edit rng: Rng) -> Tree {
  var parts = List.filled_by(size, item => Tree.leaf("{item}"))
  while parts.size > 1 {
    first = parts.swap_remove(rng.below(parts.size))
    second = parts.swap_remove(rng.below(parts.size))
    parts.push(group([first, second]))
  }

  parts[0]
}

fn chain(size: Size) -> Tree {
  Tree.parse("(".repeat(size - 1) + "0" + List.filled_by(size - 1, at => ",{at + 1})").join(""))
}

fn piles(size: Size, misplaced_percent: Int, edit rng: Rng) -> Tree {
  var sorted = List.filled(size.ceil_div(10), List<Tree>())
  for item in 0..size {
    pile = if rng.below(100) < misplaced_percent { rng.below(sorted.size) } else { item / 10 }
    sorted[pile].push(Tree.leaf("{item}"))
  }

  group(sorted.map(pile => group(pile)))
}

fn sorted_hand(size: Size, edit rng: Rng) -> Tree {
  var deck = List.filled_by(size, item => item), sorted = List.filled(5, List<Tree>())
  rng.shuffle(edit deck)
  for item in deck[..10] {
    pile = if rng.below(10) == 0 { rng.below(5) } else { item % 5 }
    sorted[pile].push(Tree.leaf("{item}"))
  }

  group(sorted.map(pile => group(pile)))
}

fn any_statement(size: Size, edit rng: Rng) -> Statement {
  loop {
    return Statement("{rng.below(size)}", "{rng.below(size)}", "{rng.below(size)}") catch _ {
      continue
    }
  }
}

fn true_statement(tree: Tree, edit rng: Rng) -> Statement {
  loop {
    statement = any_statement(tree.items.size, edit rng)
    if tree.satisfies(statement) { return statement }
  }
}

fn with_correction(tree: Tree, edit rng: Rng) -> List<Opinion> {
  made = true_statement(tree, edit rng)
  [Opinion.tree(tree), Opinion.answer(made.first, made.odd, made.second, trust: 1)]
}

fn answers(size: Size, per_item: Size, random_every: Size, edit rng: Rng) -> List<Opinion> {
  tree = binary_tree(size, edit rng)
  List.filled_by(per_item * size, at => {
    is_random = at % random_every == random_every / 2
    statement = if is_random {
      any_statement(size, edit rng)
    } else {
      true_statement(tree, edit rng)
    }

    Opinion { content: :answer(statement) }
  })
}

fn Workload.opinions(self, size: Size) -> List<Opinion> {
  var rng = random.new(1)
  match self {
    :agreeing => List.filled(3, Opinion.tree(binary_tree(size, edit rng)))
    :chain => [Opinion.tree(chain(size))]
    :piles => with_correction(piles(size, 0, edit rng), edit rng)
    :corrected => with_correction(binary_tree(size, edit rng), edit rng)
    :deep => with_correction(chain(size), edit rng)
    :unrelated => List.filled_by(2, _ => Opinion.tree(binary_tree(size, edit rng)))
    :card_sorts => List.filled_by(20, _ => Opinion.tree(piles(size, 5, edit rng)))
    :survey => List.filled_by(40 * size, _ => Opinion.tree(sorted_hand(size, edit rng)))
    :answers => answers(size, 50, 10 * size, edit rng)
    :noisy => answers(size, 50, 5, edit rng)
    :study => List.filled_by(50, _ => Opinion.tree(piles(size, 15, edit rng)))
    :poll => answers(size, 100, 10, edit rng)
  }
}

fn time_dropping(opinions: [Opinion]) -> Text {
  start = Clock.monotonic()
  outcome = "a tree of {build(opinions).items.size}" catch tangle {
    "a tangle of {tangle.items.size}"
  }

  built = Clock.monotonic()
  dropped = build_dropping_conflicts(opinions).dropped.count()
  "{outcome} in {(built - start).ms()} ms, {dropped} dropped in {ms_since(built)} ms"
}

fn time_agreement(opinions: [Opinion]) -> Text {
  var start = Clock.monotonic()
  agreed = build_by_agreement(opinions)
  dropping = "{agreed.dropped.count()} dropped in {ms_since(start)} ms"

  start = Clock.monotonic()
  judging = "{closeness.support(agreed.tree, opinions).groups.size} groups in {ms_since(start)} ms"

  start = Clock.monotonic()
  trimmed = closeness.trim(agreed.tree, opinions, 50)
  "{dropping}, {judging}, {trimmed.items.size} items trimmed in {ms_since(start)} ms"
}

fn ms_since(start: MonotonicTime) -> Int { (Clock.monotonic() - start).ms() }

fn usage() -> u8 {
  Log.line(
    "usage: bench WORKLOAD ITEMS [agreement], with at least 20 items and one of {Workload.all}"
  )
  2
}

fn main() -> u8 {
  args = Env.args()
  [name, count, ..] = args else return usage()
  by_agreement = args.size == 3 and args[2] == "agreement"
  if args.size > 2 and not by_agreement { return usage() }
  workload = Workload.all.first_where(known => name == known.name) else return usage()
  size = count.to_int() else return usage()
  if size < 20 { return usage() }
  opinions = workload.opinions(size)

  times = if by_agreement { time_agreement(opinions) } else { time_dropping(opinions) }
  Console.print("{workload.name} {size}: {times}")
  0
}
