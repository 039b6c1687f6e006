// Checks that agreement finds the truth in studies where everyone slips, and how long that takes.

import closeness { Opinion, Tree, build_by_agreement, support, trim }
import random { Rng }
import ./helpers/samples { binary_tree, noisy_answers, noisy_piles, numbered, piles }
import ./helpers/timer { quickly }

// Someone sorts 100 items into 10 piles, and sometimes picks a pile at random.
fn card_sort(random_percent: Int, edit rng: Rng) -> Tree {
  noisy_piles(numbered(100), 10, random_percent, edit rng, item => item % 10)
}

fn check_card_sort(edit rng: Rng) {
  truth = card_sort(0, edit rng)
  opinions = List.filled_by(50, _ => Opinion.tree(card_sort(15, edit rng)))
  tree = quickly("a card sort", () => trim(build_by_agreement(opinions).tree, opinions, 50))
  if not (tree.honors(truth) and truth.honors(tree)) { panic("these aren't the piles: {tree}") }
}

// Someone sorts 60 clear cards into 6 piles, and puts each vague one in any of them.
fn piles_with(vague: [Text], edit rng: Rng) -> Tree {
  piles(numbered(60) + vague, 6, at => if at < 60 { at % 6 } else { rng.below(6) })
}

// Support finds the vague cards, and building again without them gives the true piles.
fn check_vague_cards(edit rng: Rng) {
  truth = piles_with([], edit rng)
  vague = List.filled_by(10, item => "vague {item}")
  opinions = List.filled_by(30, _ => Opinion.tree(piles_with(vague, edit rng)))
  first = build_by_agreement(opinions).tree
  worst = support(first, opinions).items.sorted_by(entry => -entry.broken).map(entry => entry.item)
  tree = trim(build_by_agreement(opinions, leave_out: worst[..10]).tree, opinions, 50)
  if tree != truth { panic("these aren't the clear cards' piles: {tree}") }
}

fn check_answers(edit rng: Rng) {
  hidden = binary_tree(200, edit rng)
  opinions = noisy_answers(hidden, 20_000, period: 10, edit rng)
  tree = quickly("the answers", () => build_by_agreement(opinions)).tree
  truths = hidden.statements()
  found = truths.count(statement => tree.satisfies(statement))
  if found * 100 < truths.size * 95 { panic("it only has {found} of {truths.size} statements") }
}

fn main() {
  for seed in 0..3 {
    var rng = random.new(u64(seed))
    check_card_sort(edit rng)
    check_answers(edit rng)
    check_vague_cards(edit rng)
  }
}
