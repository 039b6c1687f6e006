// Each step adds a leaf, and then may join the last few trees.
type Steps = List<u8> where it.size <= 70

test "the table finds the same ancestors as a climb" (steps: Steps) {
  var shape = Shape.new(), tree_count = 0
  for step in steps {
    shape.add_leaf()
    joined = min(step % 4, tree_count)
    shape.join(joined + 1)
    tree_count += 1 - joined
  }

  shape.join(tree_count)
  ancestry = Ancestry(shape)
  for first in 0..steps.size {
    for second in 0..steps.size {
      if first == second { continue }
      expect ancestry.common_ancestor(first, second) == shape.common_ancestor(first, second)
    }
  }
}
