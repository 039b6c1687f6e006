// Takes items out of a tree.

part of tree

// Returns the tree of the other items. A group that's left with one member is just that member, and
// one that's left with none goes.
internal fn Tree.without(self, left_out: Set<Text>) -> Tree {
  var items = List<Text>(), kept_before: List<Size> = [0]
  for item in @items {
    if not left_out.has(item) { items.push(item) }
    kept_before.push(items.size)
  }

  Tree.of_shape(@shape.with_leaves(kept_before), items) catch _ { panic("no tree repeats an item") }
}
