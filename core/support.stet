// Reports which of a tree's groups and items the opinions bear out.

import ./constraint { Item }
import ./opinion { Opinion }
import ./problem { Problem }
import ./tally { Tally }
import ./tree { Tree }

// It borrows the items' names from the tree.
pub data Support {
  // Every group but the root, with parents before children, and otherwise in the tree's order.
  groups: List<GroupSupport>,
  // Every item, in the tree's order.
  items: List<ItemSupport>,
}

// A group's own statements have their pair in two of its children, and their odd one outside it but
// inside its parent. An opinion votes on each whose items it mentions, and backs those it makes.
pub data GroupSupport { items: [Text], backing: Int, votes: Int }

// The statements that name the item, once for each opinion that makes them, and how many of those
// the tree breaks.
pub data ItemSupport { item: Str, broken: Int, statements: Int }

pub fn support_of(tree: Tree, opinions: [Opinion]) -> Support {
  tally = tally_of(tree, opinions)
  nodes = tree.shape.nodes
  var groups = List.filled_by(nodes.size, node => node)
  groups.retain(node => nodes[node].child_count > 0 and node != nodes.size - 1)
  groups.sort_by(node => (nodes[node].start, -nodes[node].end))

  Support {
    groups: groups.map(node => GroupSupport {
      items: tree.items[nodes[node].start..nodes[node].end],
      backing: tally.by_node[node].backing,
      votes: tally.by_node[node].cast,
    }),
    items: List.filled_by(tree.items.size, at => ItemSupport {
      item: tree.items[at],
      broken: tally.by_position[at].made - tally.by_position[at].satisfied,
      statements: tally.by_position[at].made,
    }),
  }
}

// Each opinion is cut down to the items that the tree has, which are numbered by their positions.
pub fn tally_of(tree: Tree, opinions: [Opinion]) -> Tally {
  problem = Problem.of(opinions)
  outlines = problem.constraints.map(constraint => {
    var outline = constraint.as_outline().restricted(item => tree.has(problem.names[item]))
    for edit leaf in outline.leaves { leaf.item = Item(tree.positions[problem.names[leaf.item]]) }
    outline
  })

  Tally.of(tree.shape, List.filled_by(tree.items.size, at => at), outlines)
}
