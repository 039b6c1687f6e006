// Opinions as agreement sees them, with no trace of their order, their authors or how their trees
// were written.

import ./constraint { Constraint, Item, Leaf, Outline, Triple }
import ./divide { arranged_outline }
import ./opinion { Opinion }
import ./problem { Draft, Problem }
import ./statement { Statement }
import ./tree { Tree }

// The items and heights of an outline. An answer has no heights, and its odd one comes last.
pub data Ballot { trust: Int, names: List<Text>, heights: List<u32> }

// Returns them with the most trusted first, and otherwise in an order that their names decide.
pub fn ballots_of(opinions: [Opinion], left_out: Set<Text>) -> List<Ballot> {
  claim every opinion in opinions { Ballot.without(opinion, left_out) returns _ }
  claim result.sorted(comes_before)
  claim is_permutation(result, opinions.map(opinion => Ballot.without(opinion, left_out)))

  var ballots = opinions.map(opinion => Ballot.without(opinion, left_out))
  prove every a in ballots {
    every b in ballots {
      every c in ballots { are_in_one_order(a, b, c) }
    }
  } by {
    ballots_are_ordered(a, b, c)
  }

  ballots.sort_with(comes_before)
  ballots
}

// This order decides how ties fall. It compares every field, so only equal ballots can swap places.
fn comes_before(one: Ballot, other: Ballot) -> Bool {
  (one.trust, one.names[..], one.heights[..]) > (other.trust, other.names[..], other.heights[..])
}

spec fn are_in_one_order(a: Ballot, b: Ballot, c: Ballot) -> Bool {
  not (comes_before(a, b) and comes_before(b, a))
    and (not comes_before(a, c) or comes_before(a, b) or comes_before(b, c))
}

proof fn ballots_are_ordered(a: Ballot, b: Ballot, c: Ballot) { claim are_in_one_order(a, b, c) }

pub proof fn ballots_ignore_order(opinions: [Opinion], reordered: [Opinion], left_out: Set<Text>) {
  require is_permutation(opinions, reordered)
  claim if ballots_of(opinions, left_out) returns some_order {
    if ballots_of(reordered, left_out) returns other_order { identical(some_order, other_order) }
  }

  if ballots_of(opinions, left_out) returns one {
    if ballots_of(reordered, left_out) returns other {
      prove is_permutation(one, other)
      permutation_sorted(one, other, comes_before)
    }
  }
}

fn Ballot.without(opinion: Opinion, left_out: Set<Text>) -> Ballot {
  if left_out.is_empty() { Ballot.of(opinion) } else { Ballot.of(opinion.without(left_out)) }
}

fn Ballot.of(opinion: Opinion) -> Ballot {
  match opinion.content {
    :answer(answer) => Ballot.of_answer(answer, opinion.trust)
    :tree(tree) => Ballot.of_tree(tree, opinion.trust)
  }
}

fn Ballot.of_answer(answer: Statement, trust: Int) -> Ballot {
  Ballot { trust, names: [answer.first, answer.second, answer.odd], heights: [] }
}

// Branches are put in the order of their least names.
fn Ballot.of_tree(tree: Tree, trust: Int) -> Ballot {
  leaves = List.filled_by(tree.items.size, at => Item(at))
  match Constraint.of_tree(Outline.of(tree.shape, leaves, opinion: 0)) {
    :triple(only) | :small_tree(only) => Ballot.of_answer(only.statement(tree.items), trust)
    :outline(written) => {
      sorted = arranged_outline(written, leaves.sorted_by(at => tree.items[at][..])).leaves
      Ballot {
        trust,
        names: sorted.map(leaf => tree.items[leaf.item]),
        heights: sorted.map(leaf => leaf.height),
      }
    }
  }
}

fn Ballot.constraint(self, items: [Item], opinion: u32) -> Constraint {
  if @heights.is_empty() and items is [first, second, odd] {
    return :triple(Triple { first, second, odd, opinion })
  }

  leaves = List.filled_by(items.size, at => Leaf { item: items[at], height: @heights[at] })
  Constraint.of_tree(Outline { leaves, opinion })
}

pub fn problem_of(ballots: [Ballot]) -> Problem {
  var draft = Draft.new()
  for index, ballot in ballots {
    draft.add(ballot.names, items => ballot.constraint(items, u32(index)))
  }

  draft.finish()
}
