// Why counting the parentheses at each item writes the same text as a walk would.

part of tree

// How many groups begin where this range does, and go on after it.
spec fn opened(nodes: [Node], start: Int, end: Int) -> Int {
  nodes.count(node => node.start == start and node.end > end)
}

// How many groups within this range end where it does.
spec fn closed(nodes: [Node], start: Int, end: Int) -> Int {
  nodes.count(node => start <= node.start < end - 1 and node.end == end)
}

// What the loop has written after some items.
spec fn Tree.text_of_first(self, count: Int) -> [u8] {
  require 0 <= count <= @items.size
  decreases (count, 1)

  if count == 0 { "" } else { @text_through(0, count) }
}

// The text up to where the node with this range begins.
spec fn Tree.text_before(self, start: Int, end: Int) -> [u8] {
  require 0 <= start <= @items.size
  decreases (start, 2)

  (if start == 0 { "" } else { @text_of_first(start) + ", " })
    + "(".repeat(opened(@shape.nodes, start, end))
}

// The text up to where it ends.
spec fn Tree.text_through(self, start: Int, end: Int) -> [u8] {
  require 0 < end <= @items.size
  decreases (end, 0)

  @text_before(end - 1, end)
    + spelled(@items[end - 1])
    + ")".repeat(closed(@shape.nodes, start, end))
}

spec fn Tree.is_in_text(self, node: Size) -> Bool {
  @shape.nodes.get(node) is some(range)
    and @text_through(range.start, range.end)
      == @text_before(range.start, range.end) + @text_of(node)
}

proof fn text_is_root(tree: Tree) {
  require tree.shape.nodes.size > 0
  claim tree.text_of_first(tree.items.size) == tree.text_of(tree.shape.nodes.size - 1)

  node_is_in_text(tree, tree.shape.nodes.size - 1)
}

proof fn node_is_in_text(tree: Tree, node: Size) {
  require node < tree.shape.nodes.size
  claim tree.is_in_text(node)
  decreases node

  nodes = tree.shape.nodes
  range = nodes[node]
  if range.child_count == 0 {
    prove closed(nodes, range.start, range.end) == 0
    return
  }

  prove every child in tree.shape.families[node] { tree.is_in_text(child) } by {
    node_is_in_text(tree, child)
  }

  list_is_in_text(tree, node, range.child_count)
  parentheses_of_child(tree.shape, node, node - 1)
  prove tree.text_through(range.start, range.end)
    == tree.text_through(nodes[node - 1].start, range.end) + ")"
}

proof fn list_is_in_text(tree: Tree, node: Size, count: Int) {
  require node < tree.shape.nodes.size, 0 < count <= tree.shape.families[node].size

  spec family = tree.shape.families[node]
  spec parent = tree.shape.nodes[node]
  spec last = tree.shape.nodes[family[count - 1]]

  require every child in family { tree.is_in_text(child) }

  claim tree.text_through(last.start, last.end)
    == tree.text_before(parent.start, parent.end) + "(" + tree.list_of(node, count)

  decreases count

  parentheses_of_child(tree.shape, node, family[count - 1])
  prove tree.is_in_text(family[count - 1])
  if count == 1 {
    prove tree.text_before(last.start, last.end) == tree.text_before(parent.start, parent.end) + "("
    return
  }

  list_is_in_text(tree, node, count - 1)
  parentheses_of_child(tree.shape, node, family[count - 2])
  previous = tree.shape.nodes[family[count - 2]]
  prove previous.end == last.start
  prove tree.text_of_first(last.start) == tree.text_through(previous.start, previous.end)
  prove tree.text_before(last.start, last.end)
    == tree.text_through(previous.start, previous.end) + ", "
}

// Just outside a child is its parent's parenthesis if they begin or end together, and otherwise
// none.
proof fn parentheses_of_child(shape: Shape, node: Size, child_node: Size) {
  spec nodes = shape.nodes

  require node < nodes.size, shape.families[node].has(child_node)

  spec parent = nodes[node]
  spec child = nodes[child_node]
  claim parent.contains(child)
  claim opened(nodes, child.start, child.end)
    == if child.start == parent.start { opened(nodes, parent.start, parent.end) + 1 } else { 0 }
  claim if child.end == parent.end {
    closed(nodes, parent.start, parent.end) == closed(nodes, child.start, child.end) + 1
  } else {
    closed(nodes, 0, child.end) == closed(nodes, child.start, child.end)
  }

  if child.start == parent.start {
    count_differs_at(
      nodes,
      node,
      other => other.start == child.start and other.end > child.end,
      other => other.start == parent.start and other.end > parent.end,
    )
  }

  if child.end == parent.end {
    count_differs_at(
      nodes,
      node,
      other => child.start <= other.start < child.end - 1 and other.end == child.end,
      other => parent.start <= other.start < parent.end - 1 and other.end == parent.end,
    )
  }
}
