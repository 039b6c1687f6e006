// Makes up trees and answers for the tests, the scripts and the benchmark.

import closeness { Opinion, Statement, Tree }
import random { Rng }

// Returns the names "0", "1" and so on.
pub fn numbered(count: Size) -> List<Text> { List.filled_by(count, item => "{item}") }

pub fn flat_tree(names: [Text]) -> Tree { Tree.group(names.map(name => Tree.leaf(name))) }

// Returns a tree that's as deep as it can be, with the first two names at the bottom.
pub fn chain(names: [Text]) -> Tree {
  Tree.parse("(".repeat(names.size - 1) + names[0] + names[1..].map(name => ",{name})").join(""))
}

// Each of its groups has two to four children.
pub fn random_tree(names: [Text], edit rng: Rng) -> Tree {
  var parts = names.map(name => Tree.leaf(name))
  while parts.size > 1 {
    rng.shuffle(edit parts)
    members = parts.split_off(parts.size - min(2 + rng.below(3), parts.size))
    parts.push(Tree.group(members))
  }

  parts[0]
}

// Returns a shallow tree of numbered items, which is made by pairing branches at random.
pub fn binary_tree(item_count: Size, edit rng: Rng) -> Tree {
  var parts = numbered(item_count).map(name => Tree.leaf(name))
  while parts.size > 1 {
    first = parts.swap_remove(rng.below(parts.size))
    second = parts.swap_remove(rng.below(parts.size))
    parts.push(Tree.group([first, second]))
  }

  parts[0]
}

// `pile_of` is given each name's index.
pub fn piles(names: [Text], pile_count: Size, pile_of: fn(Size) -> Int) -> Tree {
  var sorted = List.filled(pile_count, List<Text>())
  for at, name in names { sorted[pile_of(at)].push(name) }
  Tree.group(sorted.map(pile => flat_tree(pile)))
}

// The same, but this share of the names go in a pile that's picked at random.
pub fn noisy_piles(
  names: [Text],
  pile_count: Size,
  random_percent: Int,
  edit rng: Rng,
  pile_of: fn(Size) -> Int,
) -> Tree {
  piles(names, pile_count, at => {
    if rng.below(100) < random_percent { rng.below(pile_count) } else { pile_of(at) }
  })
}

fn any_statement(item_count: Size, edit rng: Rng) -> Statement {
  loop {
    names = List.filled_by(3, _ => "{rng.below(item_count)}")
    return Statement(names[0], names[1], names[2]) catch _ { continue }
  }
}

// The tree's items have to be numbered.
pub fn true_statement(tree: Tree, edit rng: Rng) -> Statement {
  loop {
    statement = any_statement(tree.items.size, edit rng)
    if tree.satisfies(statement) { return statement }
  }
}

// They're true of the hidden tree, but for one in every `period`, which is random.
pub fn noisy_answers(hidden: Tree, count: Size, period: Size, edit rng: Rng) -> List<Opinion> {
  List.filled_by(count, at => {
    statement = if at % period == period / 2 {
      any_statement(hidden.items.size, edit rng)
    } else {
      true_statement(hidden, edit rng)
    }

    Opinion { content: :answer(statement) }
  })
}

// Returns answers about a hidden tree of 200 items, of which a tenth are random.
pub fn poll(count: Size) -> List<Opinion> {
  var rng = random.new(u64(count))
  hidden = binary_tree(200, edit rng)
  noisy_answers(hidden, count, period: 10, edit rng)
}
