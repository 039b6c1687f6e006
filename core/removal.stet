// Takes items out of a tree.

part of tree

// Returns the tree of the other items. A group that's left with one member is just that member, and
// one that's left with none goes.
internal fn Tree.without(self, left_out: Set<Text>) -> Tree {
  claim result.items == @items.filter(item => not left_out.has(item))
  claim every statement: Statement {
    result.shows(statement) == (@shows(statement) and not statement.names_any(left_out))
  }

  var items = List<Text>(), kept_before: List<Size> = [0]
  for done, item in @items {
    // The counts say where each kept item has gone, which is how the shape finds its groups.
    invariant are_closed_up(@items[..done], left_out, items, kept_before)

    if not left_out.has(item) { items.push(item) }
    kept_before.push(items.size)
  }

  rest = Tree.of_shape(@shape.with_leaves(kept_before), items) catch _ {
    panic("no tree repeats an item")
  }

  prove every statement: Statement {
    rest.shows(statement) == (@shows(statement) and not statement.names_any(left_out))
  } by {
    says_the_same(self, rest, left_out, kept_before, statement)
  }

  rest
}
