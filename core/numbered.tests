// Helps to test the search on trees whose items are named by their numbers.

import ./constraint { Item, Outline }
import ./divide { Division }
import ./tree { Tree }

pub fn division_of(tree: Tree) -> Division {
  items = tree.items.map(name => Item(name.to_int() else panic("names are numbers")))
  Division { shape: tree.shape, items }
}

pub fn outline_of(tree: Tree) -> Outline {
  Outline.of(tree.shape, division_of(tree).items, opinion: 0)
}

pub fn tree_of(division: Division) -> Tree {
  Tree.of_shape(division.shape, division.items.map(item => "{item}"))
}
