// Turns what the search found into what users get, and checks it against their opinions.

import ./audit { is_exact }
import ./compromise {
  Compromise, breaks_only_what_is_forced_out, counts_every_loser, is_fair_tree,
  lists_just_what_is_broken, lists_the_most_trusted_first, reports_every_loss,
  undisputed_is_not_forced_out,
}
import ./divide { Division }
import ./dropped { dropped_of }
import ./fairness { is_fair }
import ./knot { Knot }
import ./opinion { Opinion, Peers, has_each_item_once, has_right_items }
import ./problem { Problem }
import ./reading { Reading, forces_out_no_more }
import ./sieve { Selection }
import ./tangle { Tangle }
import ./tree { Tree }

pub fn checked_tree(division: Division, names: [Text], opinions: [Opinion]) -> Tree {
  claim has_each_item_once(result, opinions)

  items = division.items.map(item => names[item])
  tree = Tree.of_shape(division.shape, items) catch _ { panic("the search repeated an item") }
  if not has_right_items(tree, opinions) { panic("the search lost an item") }
  tree
}

pub fn checked_tangle(knot: Knot, names: [Text], opinions: [Opinion]) -> Tangle {
  claim result.rules_out_every_tree() and result.has_each_cited_item_once()
  claim every citation in result.citations { citation.is_from(opinions) }

  tangle = Tangle {
    items: knot.items().map(item => names[item]),
    citations: knot.steps.map(step => step.tie.citation(names, opinions[step.tie.opinion].author)),
  }

  if not tangle.is_genuine(opinions) { panic("the search gave up without a reason") }
  tangle
}

pub fn checked_compromise(
  take selection: Selection,
  problem: Problem,
  reading: Reading,
  peers: Peers,
) -> Compromise {
  claim is_fair_tree(result.tree, reading.given, reading.leave_out, peers)
  claim reports_every_loss(result, reading.given, reading.leave_out)

  opinions = reading.opinions()
  Selection { ledger, disputed_by_opinion } = take selection
  division = ledger.division.arranged(problem.mention_order)
  tree = checked_tree(division, problem.names, opinions)
  account = ledger.into_account()
  if not is_fair(account, problem.names, tree, opinions, peers) {
    panic("the search dropped a statement unfairly")
  }

  dropped = dropped_of(account.into_dropped(), problem.names, opinions)
  if not is_exact(dropped, tree, opinions, division.items, disputed_by_opinion) {
    panic("the search misreported what it dropped")
  }

  // The checks are of what's left of the opinions, and the rules are about the given ones.
  spec given = reading.given
  spec leave_out = reading.leave_out
  proof forces_out_no_more(opinions, given, leave_out, tree, peers)
  prove breaks_only_what_is_forced_out(tree, opinions, [], peers)
  prove breaks_only_what_is_forced_out(tree, given, leave_out, peers)
  proof undisputed_is_not_forced_out(tree, given, leave_out, peers)
  prove if dropped.list() returns list { lists_just_what_is_broken(list, tree, opinions, []) }
  prove if dropped.list() returns list { lists_just_what_is_broken(list, tree, given, leave_out) }
  prove if dropped.list() returns list { lists_the_most_trusted_first(list, opinions) }
  prove if dropped.list() returns list { lists_the_most_trusted_first(list, given) }
  prove counts_every_loser(dropped, tree, opinions, [])
  prove counts_every_loser(dropped, tree, given, leave_out)
  Compromise { tree, dropped }
}
