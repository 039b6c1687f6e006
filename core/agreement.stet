// Lets numbers decide among equally trusted opinions. Each level of trust is settled before the
// next is looked at, and what it keeps is then fixed.

import ./ballot { Ballot, problem_of }
import ./climb { climb }
import ./constraint { Constraint, Item }
import ./divide { Division }
import ./guide { Guide }
import ./moves { Voters }
import ./opinion { Opinion }
import ./problem { Problem }
import ./sieve { Halfway, Selection, Sieve }
import ./tree { Tree }

// The search only sees ballots, so the order of the opinions can't affect it.
pub fn agreed_tree(ballots: [Ballot]) -> Tree {
  problem = ranked_for_agreement(problem_of(ballots), at => ballots[at].trust)
  sieve = sift_levels(problem.constraints, at => ballots[at].trust, vote)
  division = sieve.ledger.division.arranged(List.filled_by(problem.names.size, item => Item(item)))
  Tree.of_shape(division.shape, division.items.map(item => problem.names[item])) catch _ {
    panic("the search repeated an item")
  }
}

// Agreement only goes by statements. So a flat tree just brings its items into the tree, once the
// search is over, and a small tree is the same as its answer.
pub fn ranked_for_agreement(take problem: Problem, trust_of: fn(Size) -> Int) -> Problem {
  problem.constraints.retain(constraint => not (constraint is :outline(tree) and tree.is_flat()))
  for edit constraint in problem.constraints { constraint.treat_as_answer() }
  problem.ranked(trust_of)
}

// Finds what each opinion loses to the agreed tree, and why, in the order that it's reported in.
pub fn sift_toward(agreed: Tree, problem: Problem, opinions: [Opinion]) -> Selection {
  var items = List.filled(problem.names.size, Item(0))
  for item, name in problem.names { items[agreed.positions[name]] = Item(item) }
  guide = Guide(Division { shape: agreed.shape, items })
  sieve = sift_levels(
    problem.constraints,
    at => opinions[at].trust,
    (edit above, level) => above.follow(guide, level),
  )
  sieve.into_selection()
}

// `choose` is only asked to sift the levels where there may be a choice of what to drop.
fn sift_levels(
  ranked: [Constraint],
  trust_of: fn(Size) -> Int,
  choose: fn(edit Sieve, [Constraint]),
) -> Sieve {
  var sieve = Sieve.new()
  if sieve.settle_without_choice(ranked) { return sieve }
  for level in ranked.chunks_by(constraint => trust_of(constraint.opinion())) {
    if not sieve.settle_without_choice(level) { choose(edit sieve, level) }
  }

  sieve
}

// Moves can get stuck far from what a crowd agrees on. If the crowd's own tree keeps more, they
// start again from there.
fn vote(edit sieve: Sieve, level: [Constraint]) {
  guess = first_guess(sieve, level)
  election = Election(sieve, level, guess.items.size)
  crowd = crowd_tree(sieve, level).map(tree => election.completed(tree))
  var settled = election.settle(guess)
  if crowd is some(tree)
      and election.voters.score(tree) > election.voters.score(settled.ledger.division) {
    settled = election.settle(tree)
  }

  sieve = settled
}

// All that stays the same while one level of trust is being settled.
type Election {
  // What the more trusted levels keep. `fixed` has the same, in the form that moves need.
  above: read Sieve,
  fixed: Voters,
  // This level's constraints, in those two forms too.
  level: [Constraint],
  voters: Voters,
  items: List<Item>,
}

fn Election.new(above: Sieve, level: [Constraint], item_count: Size) -> Election {
  answers = above.kept.triples.map(triple => Constraint.triple(triple).as_outline())
  Election {
    above,
    fixed: Voters(answers + above.kept.trees.map(tree => tree.as_outline()), item_count),
    level,
    voters: Voters(level.map(constraint => constraint.as_outline()), item_count),
    items: List.filled_by(item_count, item => Item(item)),
  }
}

// Puts any items that a tree lacks at its top.
fn Election.completed(self, tree: Division) -> Division { tree.arranged(@items) }

// Improves a tree until no move helps, and no broken statement can be added to what it keeps.
fn Election.settle(self, take tree: Division) -> Sieve {
  loop {
    match @round_from(tree) {
      :improved(better) => tree = better
      :settled(sieve) => return sieve
    }
  }
}

// An improved tree keeps more than the last, so the rounds come to an end.
type Round = improved(Division) | settled(Sieve)

// Moves start from just the groups that are forced, since that's the tree which is returned. It's
// also shallower, which makes them much quicker.
fn Election.round_from(self, tree: Division) -> Round {
  halfway = Halfway(@above, Guide(tree), @level)
  forced = @completed(halfway.sieve.ledger.division)
  if climb(forced, @voters, @fixed) is some(moved) { return :improved(moved) }

  repaired = halfway.finish()
  if repaired.ledger.division == forced { return :settled(repaired) }
  :improved(repaired.ledger.division)
}

// Returns a tree that satisfies what's kept, and the opinions that are given at least n times, for
// the least n that allows it. The level is known not to hold as a whole, so that's more than one.
fn crowd_tree(sieve: Sieve, level: [Constraint]) -> Division? {
  // Opinions that make the same statements have equal ballots, and those are sorted.
  runs = level.chunks_by(constraint => constraint.as_outline().leaves)
  counts = Set.of(runs.map(copies => copies.size)).keys().filter(count => count > 1).sorted()
  least =
    try counts.get(counts.partition_point(count => tree_of_common(copy sieve, runs, count) is none))
  tree_of_common(sieve, runs, least)
}

fn tree_of_common(take sieve: Sieve, runs: [[Constraint]], least: Size) -> Division? {
  common = runs.filter(copies => copies.size >= least).map(copies => copies[0])
  if sieve.settle_without_choice(common) { sieve.ledger.division } else { none }
}

// Returns a tree of all the items so far, which satisfies what's kept.
fn first_guess(take sieve: Sieve, level: [Constraint]) -> Division {
  fullest = level.max_by(group_count) else panic("no level is empty")
  sieve.offer_all([fullest], 1)
  var item_count = sieve.kept.item_count
  for constraint in level { item_count = max(item_count, constraint.item_count()) }
  sieve.ledger.division.arranged(List.filled_by(item_count, item => Item(item)))
}

fn group_count(constraint: Constraint) -> Size {
  Set.of(constraint.as_outline().leaves.map(leaf => leaf.height)).size
}
