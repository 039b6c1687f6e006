// Times the package on made-up opinions about one hidden tree.

import closeness { Opinion, Tree, build, build_by_agreement, build_dropping_conflicts }
import random { Rng }
import /test/helpers/samples {
  binary_tree, chain, noisy_answers, noisy_piles, numbered, true_statement,
}

type Workload =
  | agreeing    // Three copies of one tree.
  | chain       // One tree that's as deep as it can be.
  | piles       // One tree with piles of ten items, and a trusted answer that contradicts it.
  | corrected   // One binary tree, and a trusted answer that contradicts it.
  | deep        // The same, but the tree is a chain.
  | unrelated   // Two trees that have nothing in common but their items.
  | card_sorts  // Twenty people's piles, each with one item in twenty misplaced.
  | survey      // Forty people for each item. Each sorts ten of them, and misplaces one in ten.
  | answers     // Fifty answers for each item, of which five in all are random.
  | noisy       // The same, but a fifth of them are random.
  | noisy_deep  // The same as noisy, but the hidden tree is a chain.
  | study       // Fifty people's piles, each with 15% of the items put in any pile.
  | poll        // A hundred answers for each item, of which a tenth are random.

fn piles_of_ten(size: Size, random_percent: Int, edit rng: Rng) -> Tree {
  noisy_piles(numbered(size), size.ceil_div(10), random_percent, edit rng, item => item / 10)
}

fn sorted_hand(size: Size, edit rng: Rng) -> Tree {
  var deck = List.filled_by(size, item => item)
  rng.shuffle(edit deck)
  noisy_piles(deck[..10].map(item => "{item}"), 5, 10, edit rng, at => deck[at] % 5)
}

fn with_correction(tree: Tree, edit rng: Rng) -> List<Opinion> {
  made = true_statement(tree, edit rng)
  [Opinion.tree(tree), Opinion.answer(made.first, made.odd, made.second, trust: 1)]
}

fn answers(size: Size, per_item: Size, random_every: Size, edit rng: Rng) -> List<Opinion> {
  hidden = binary_tree(size, edit rng)
  noisy_answers(hidden, per_item * size, random_every, edit rng)
}

fn Workload.opinions(self, size: Size) -> List<Opinion> {
  var rng = random.new(1)
  match self {
    :agreeing => List.filled(3, Opinion.tree(binary_tree(size, edit rng)))
    :chain => [Opinion.tree(chain(numbered(size)))]
    :piles => with_correction(piles_of_ten(size, 0, edit rng), edit rng)
    :corrected => with_correction(binary_tree(size, edit rng), edit rng)
    :deep => with_correction(chain(numbered(size)), edit rng)
    :unrelated => List.filled_by(2, _ => Opinion.tree(binary_tree(size, edit rng)))
    :card_sorts => List.filled_by(20, _ => Opinion.tree(piles_of_ten(size, 5, edit rng)))
    :survey => List.filled_by(40 * size, _ => Opinion.tree(sorted_hand(size, edit rng)))
    :answers => answers(size, 50, 10 * size, edit rng)
    :noisy => answers(size, 50, 5, edit rng)
    :noisy_deep => noisy_answers(chain(numbered(size)), 50 * size, 5, edit rng)
    :study => List.filled_by(50, _ => Opinion.tree(piles_of_ten(size, 15, edit rng)))
    :poll => answers(size, 100, 10, edit rng)
  }
}

fn time_dropping(opinions: [Opinion]) -> Text {
  start = Clock.monotonic()
  outcome = "a tree of {build(opinions).items.size}" catch tangle {
    "a tangle of {tangle.items.size}"
  }

  built = Clock.monotonic()
  dropped = build_dropping_conflicts(opinions).dropped.count()
  "{outcome} in {(built - start).ms()} ms, {dropped} dropped in {ms_since(built)} ms"
}

fn time_agreement(opinions: [Opinion]) -> Text {
  var start = Clock.monotonic()
  agreed = build_by_agreement(opinions)
  dropping = "{agreed.dropped.count()} dropped in {ms_since(start)} ms"

  start = Clock.monotonic()
  judging = "{closeness.support(agreed.tree, opinions).groups.size} groups in {ms_since(start)} ms"

  start = Clock.monotonic()
  trimmed = closeness.trim(agreed.tree, opinions, 50)
  "{dropping}, {judging}, {trimmed.items.size} items trimmed in {ms_since(start)} ms"
}

fn ms_since(start: MonotonicTime) -> Int { (Clock.monotonic() - start).ms() }

fn usage() -> u8 {
  Log.line(
    "usage: bench WORKLOAD ITEMS [agreement], with at least 20 items and one of {Workload.all}"
  )
  2
}

fn main() -> u8 {
  args = Env.args()
  [name, count, ..] = args else return usage()
  by_agreement = args.size == 3 and args[2] == "agreement"
  if args.size > 2 and not by_agreement { return usage() }
  workload = Workload.all.first_where(known => name == known.name) else return usage()
  size = count.to_int() else return usage()
  if size < 20 { return usage() }
  opinions = workload.opinions(size)

  times = if by_agreement { time_agreement(opinions) } else { time_dropping(opinions) }
  Console.print("{workload.name} {size}: {times}")
  0
}
