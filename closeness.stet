// Builds one hierarchy from partial trees, and from answers about which of three items is the odd
// one out.

pub module

import scan
import ./core/agreement { agreed_tree, ranked_for_agreement, sift_toward }
import ./core/ballot { ballots_ignore_order, ballots_of }
import ./core/checked { checked_compromise, checked_tangle, checked_tree }
import ./core/compromise as compromise_module { is_fair_tree, reports_every_loss }
import ./core/divide { Group, divide }
import ./core/dropped as dropped_module
import ./core/knot { Knot }
import ./core/opinion as opinion_module { has_each_other_item_once }
import ./core/reading { Reading, set_of }
import ./core/sieve { sift }
import ./core/statement as statement_module
import ./core/support as support_module { support_of }
import ./core/tangle as tangle_module
import ./core/tree as tree_module
import ./core/trimming { trimmed }

pub type Branch = tree_module.Branch
pub type Citation = opinion_module.Citation
pub type Compromise = compromise_module.Compromise
pub type Content = opinion_module.Content
pub type Dropped = dropped_module.Dropped
pub type GroupSupport = support_module.GroupSupport
pub type InvalidPercentage = trimming.InvalidPercentage
pub type ItemSupport = support_module.ItemSupport
pub type Opinion = opinion_module.Opinion
pub type ParseError = scan.ParseError
pub type RepeatedItem = statement_module.RepeatedItem
pub type Statement = statement_module.Statement
pub type Support = support_module.Support
pub type Tangle = tangle_module.Tangle
pub type Tree = tree_module.Tree

// Returns a tree that honors every opinion, or fails with the statements that make that impossible.
// They're one conflict, which needs each of them. Trust plays no part. The search isn't proved, so
// every call checks that its tree honors the opinions, or that what it cites rules out every tree.
//
// Partial trees are read without the items in `leave_out`. An answer that names one is skipped,
// though its other items are still in the tree.
pub fn build(opinions: [Opinion], leave_out: [Str] = []) -> Tree fails Tangle {
  claim if succeeds { has_each_other_item_once(result, opinions, leave_out) }
  claim if succeeds {
    every opinion in opinions { opinion.holds_without(leave_out, result) }
  }

  // It only fails when no tree would do.
  claim if fails {
    every tree: Tree {
      any opinion in opinions { not opinion.holds_without(leave_out, tree) }
    }
  }

  // Nobody is blamed for what they didn't say, and what's cited is enough.
  claim if fails Tangle(tangle) {
    tangle.rules_out_every_tree()
      and every citation in tangle.citations { citation.is_from(opinions) }
  }

  // The stuck group has each item of the cited statements once, and no others.
  claim if fails Tangle(tangle) { tangle.has_each_cited_item_once() }

  // A failure never names an item that's left out.
  claim if fails Tangle(tangle) {
    (every item in tangle.items { not leave_out.has(item) })
      and every citation in tangle.citations { citation.statement.avoids(leave_out) }
  }

  reading = Reading(opinions, leave_out)
  remaining = reading.opinions()
  problem = reading.problem()
  division = divide(Group.of(problem.names.size, problem.constraints)) catch stuck {
    fail checked_tangle(Knot.within(stuck).tightened(), problem.names, remaining)
  }

  tree = checked_tree(division, problem.names, remaining)
  if not remaining.all(opinion => opinion.is_honored_by(tree)) {
    panic("the search broke a statement")
  }

  tree
}

// Returns a tree of all the items, whatever the opinions are. A statement is only dropped if no
// tree satisfies it together with the kept statements that are at least as trusted. Of two opinions
// with equal trust, the earlier one wins. The search isn't proved, so all of that is checked on
// every call. Items are left out as in `build`, and statements about them don't count as dropped.
pub fn build_dropping_conflicts(opinions: [Opinion], leave_out: [Str] = []) -> Compromise {
  claim is_fair_tree(result.tree, opinions, leave_out, peers: :earlier)
  claim reports_every_loss(result, opinions, leave_out)

  reading = Reading(opinions, leave_out)
  problem = reading.problem().ranked(at => opinions[at].trust)
  checked_compromise(sift(problem.constraints), problem, reading, :earlier)
}

// Returns a tree of all the items, where trust comes first and then numbers decide. No move of one
// item keeps more of the least trusted statements, unless it breaks a more trusted one that's kept.
// If the opinions of one trust that are given at least n times can all hold with what's more
// trusted and kept, that trust loses no more statements than its other opinions make. The order of
// the opinions has no say in the groups. It needn't be the best of all trees.
// Items are left out as in `build_dropping_conflicts`.
pub fn build_by_agreement(opinions: [Opinion], leave_out: [Str] = []) -> Compromise {
  claim is_fair_tree(result.tree, opinions, leave_out, peers: :earlier_or_later)
  claim reports_every_loss(result, opinions, leave_out)

  // What the tree says only depends on the ballots.
  claim if agreed_tree(ballots_of(opinions, set_of(leave_out))) returns tree {
    every statement: Statement { result.tree.shows(statement) == tree.shows(statement) }
  }

  agreed = agreed_tree(ballots_of(opinions, set_of(leave_out)))
  reading = Reading(opinions, leave_out)
  problem = ranked_for_agreement(reading.problem(), at => opinions[at].trust)
  selection = sift_toward(agreed, problem, opinions)
  compromise = checked_compromise(selection, problem, reading, :earlier_or_later)
  if not (compromise.tree.honors(agreed) and agreed.honors(compromise.tree)) {
    panic("the search strayed from the agreed tree")
  }

  compromise
}

// Agreement's trees for two lists of opinions both satisfy the statement, or else neither does.
spec fn agree_on(
  statement: Statement,
  given: [Opinion],
  others: [Opinion],
  leave_out: [Str],
) -> Bool {
  if build_by_agreement(given, leave_out) returns one {
    if build_by_agreement(others, leave_out) returns other {
      one.tree.shows(statement) == other.tree.shows(statement)
    }
  }
}

// Reordering the opinions never changes which statements the tree satisfies. Those decide its
// groups, and what each opinion loses.
pub proof fn order_has_no_say_without(
  leave_out: [Str],
  opinions: [Opinion],
  reordered: [Opinion],
  statement: Statement,
) {
  require is_permutation(opinions, reordered)
  claim agree_on(statement, opinions, reordered, leave_out)

  ballots_ignore_order(opinions, reordered, set_of(leave_out))
}

// The same with nothing left out. Other programs' proofs may cite either.
pub proof fn order_has_no_say(opinions: [Opinion], reordered: [Opinion], statement: Statement) {
  require is_permutation(opinions, reordered)
  claim agree_on(statement, opinions, reordered, [])

  order_has_no_say_without([], opinions, reordered, statement)
}

// Reports how far the opinions back each group of a tree, and how many of their statements about
// each item it breaks. Trust plays no part, and nor do statements about items that the tree lacks.
pub fn support(tree: Tree, opinions: [Opinion]) -> Support { support_of(tree, opinions) }

// Returns the tree with only its root, and the groups whose backing is more than this share of
// their votes. Each is judged once, on the tree as it's given.
pub fn trim(tree: Tree, opinions: [Opinion], percent: Int) -> Tree fails InvalidPercentage {
  claim succeeds == (0 <= percent <= 100)
  claim if succeeds { result.items == tree.items }

  // It makes no new group, so it says nothing that the tree didn't.
  claim if succeeds {
    tree.has_every_group_of(result) and tree.shows_all_of(result)
  }

  // That function's claims say which groups are left.
  claim if succeeds {
    if trimmed(tree, opinions, percent) returns expected { identical(result, expected) }
  }

  if percent < 0 or percent > 100 { fail InvalidPercentage { percent } }
  trimmed(tree, opinions, percent)
}
