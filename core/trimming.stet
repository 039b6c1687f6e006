// Removes the groups that too few opinions back.

import ./opinion { Opinion }
import ./support { tally_of }
import ./tree { Tree }

pub data InvalidPercentage { percent: Int }

InvalidPercentage is Shown {
  fn text(self) -> Text { "{@percent} isn't a percentage from 0 to 100" }
}

pub fn trimmed(tree: Tree, opinions: [Opinion], percent: Int) -> Tree {
  claim tree.has_every_group_of(result)
  claim tree.shows_all_of(result) by { says_nothing_new(tree, result) }

  // What's left is the root, and the groups whose backing is more than that share of their votes.
  claim if tally_of(tree, opinions) returns tally {
    every start: Int {
      every end: Int {
        result.shape.has_group(start, end) == any at, node in tree.shape.nodes {
          node.is_group(start, end)
            and tally.by_node.get(at) is some(votes)
            and (at == tree.shape.nodes.size - 1 or 100 * votes.backing > percent * votes.cast)
        }
      }
    }
  }

  by_node = tally_of(tree, opinions).by_node
  is_kept = List.filled_by(by_node.size, at => {
    // A flat tree of a million items can cast more than a hundredth of the largest Int.
    at == by_node.size - 1 or i128(by_node[at].backing) * 100 > i128(by_node[at].cast) * percent
  })

  Tree.of_shape(tree.shape.with_only(is_kept), tree.items) catch _ {
    panic("no tree repeats an item")
  }
}

proof fn says_nothing_new(tree: Tree, smaller: Tree) {
  require tree.has_every_group_of(smaller)
  claim tree.shows_all_of(smaller)
}
