// Turns what the search found into what users get, and checks it against their opinions.

import ./divide { Division }
import ./knot { Knot }
import ./opinion { Opinion, has_each_item_once, has_right_items }
import ./tangle { Tangle }
import ./tree { Tree }

pub fn checked_tree(division: Division, names: [Text], opinions: [Opinion]) -> Tree {
  claim has_each_item_once(result, opinions)

  items = division.items.map(item => names[item])
  tree = Tree.of_shape(division.shape, items) catch _ { panic("the search repeated an item") }
  if not has_right_items(tree, opinions) { panic("the search lost an item") }
  tree
}

pub fn checked_tangle(knot: Knot, names: [Text], opinions: [Opinion]) -> Tangle {
  claim result.rules_out_every_tree() and result.has_each_cited_item_once()
  claim every citation in result.citations { citation.is_from(opinions) }

  tangle = Tangle {
    items: knot.items().map(item => names[item]),
    citations: knot.steps.map(step => step.tie.citation(names, opinions[step.tie.opinion].author)),
  }

  if not tangle.is_genuine(opinions) { panic("the search gave up without a reason") }
  tangle
}
