// The shape of a tree, without its items. Its leaves are numbered from left to right, so a node is
// a range of those positions. It's flat, so no depth of tree can overflow the stack.

pub data Node { start: Size, end: Size, child_count: Size }

pub fn Node.covers(self, position: Int) -> Bool { @start <= position < @end }

// Whether the node has both of a pair, and not the odd one.
pub spec fn Node.separates(self, first: Int, second: Int, odd: Int) -> Bool {
  @start <= first < @end and @start <= second < @end and not @start <= odd < @end
}

// Whether the node has just these leaves, and more than one.
pub spec fn Node.is_group(self, start: Int, end: Int) -> Bool {
  @start == start and @end == end and end - start > 1
}

// Whether the node's kept leaves end up at just these positions, and there's more than one.
pub spec fn Node.shrinks_to(self, start: Int, end: Int, kept_before: [Size]) -> Bool {
  kept_before.get(@start) == start and kept_before.get(@end) == end and end - start > 1
}

pub spec fn Node.contains(self, other: Node) -> Bool { @start <= other.start and other.end <= @end }

spec fn Node.surrounds(self, other: Node) -> Bool { @contains(other) and not other.contains(self) }

// A shape is built from the bottom up, and is a row of trees until the last `join`.
pub type Shape {
  // Each node comes straight after its descendants.
  pub readonly nodes: List<Node> = [],
  // The node of the leaf at each position.
  pub readonly leaves: List<Size> = [],
  pub readonly parents: List<Size?> = [],
  roots: List<Root> = [],
  // Each node's children, which the code works out from `child_count`.
  pub readonly families: ProofOnly<List<List<Size>>> = proof_only([]),
}
  // It's a hierarchy: two nodes are either apart, or one is inside the other.
  claim every a in @nodes {
    every b in @nodes { not a.start < b.start < a.end < b.end }
  }
  claim every node in @nodes { node.start < node.end <= @leaves.size }
  claim every j in 0..@nodes.size {
    every i in 0..j { not @nodes[i].contains(@nodes[j]) }
  }
  claim every at, leaf in @leaves {
    leaf < @nodes.size and @nodes[leaf].start == at and @nodes[leaf].end == at + 1
  }
  // A node's parent is the smallest node around it.
  claim @parents.size == @nodes.size and every at, link in @parents {
    if link is some(parent) {
      parent < @nodes.size and @nodes[parent].contains(@nodes[at]) and every node in @nodes {
        if node.surrounds(@nodes[at]) { node.contains(@nodes[parent]) }
      }
    }
  }
  // The roots are side by side, with nothing around them.
  claim every root in @roots {
    root.node < @nodes.size and @nodes[root.node].start == root.start and every node in @nodes {
      not node.start < root.start < node.end and not node.surrounds(@nodes[root.node])
    }
  }
  claim every j in 0..@roots.size {
    every i in 0..j { @roots[i].start < @roots[j].start }
  }
  // Between them the roots have every leaf, and the last of them is the last node.
  claim if @roots.is_empty() {
    @nodes.is_empty() and @leaves.is_empty()
  } else {
    @roots[0].start == 0
      and @roots[@roots.size - 1].node == @nodes.size - 1
      and @nodes[@nodes.size - 1].end == @leaves.size
  }
  claim every root in @roots { @parents[root.node] is none }
  claim every at in 1..@roots.size {
    are_neighbors(@nodes, @leaves, @roots[at - 1].node, @roots[at].node)
  }
  // A node is a single leaf, or else is divided among at least two children.
  claim @families.size == @nodes.size and every at, node in @nodes {
    @families[at].size == node.child_count
      and node.child_count != 1
      and (node.child_count == 0) == (node.end == node.start + 1)
  }
  claim every at, family in @families {
    every child in family { child < at and @parents[child] == at }
  }
  claim every at, family in @families {
    if not family.is_empty() {
      @nodes[family[0]].start == @nodes[at].start
        and family[family.size - 1] == at - 1
        and @nodes[at - 1].end == @nodes[at].end
    }
  }
  claim every family in @families {
    every at in 1..family.size { are_neighbors(@nodes, @leaves, family[at - 1], family[at]) }
  }
  // No node is left out: each is a child or a root.
  claim every at, link in @parents {
    if link is some(parent) {
      @families[parent].has(at)
    } else {
      any root in @roots { root.node == at }
    }
  }

// The right node starts where the left one ends, and its first leaf is the next node after that
// one.
spec fn are_neighbors(nodes: [Node], leaves: [Size], left: Size, right: Size) -> Bool {
  left < nodes.size
    and right < nodes.size
    and nodes[left].end == nodes[right].start
    and leaves.get(nodes[right].start) == left + 1
}

// Whether it's one tree, or empty.
pub fn Shape.is_finished(self) -> Bool { @roots.size <= 1 }

// The other fields follow from the nodes.
Shape is Equal {
  fn equals(self, other: Shape) -> Bool { @nodes == other.nodes }
}

// A node that has no parent yet.
data Root { node: Size, start: Size }

pub fn Shape.new() -> Shape { Shape {} }

// Adds a tree of one leaf at the right.
pub fn Shape.add_leaf(edit self) {
  claim @leaves.size == old @leaves.size + 1

  start = @leaves.size
  @roots.push(Root { node: @nodes.size, start })
  @leaves.push(@nodes.size)
  @nodes.push(Node { start, end: start + 1, child_count: 0 })
  @families = proof_only(@families + [[]])
  @parents.push(none)
}

// Makes the last `count` trees the children of a new node. A group of one is just its member.
pub fn Shape.join(edit self, count: Size) {
  claim @leaves.size == old @leaves.size

  if count < 2 { return }
  first = @roots.size - count
  start = @roots[first].start
  for child in @roots[first..] {
    invariant every at, link in old @parents { link is none or @parents[at] == link }

    @parents[child.node] = @nodes.size
  }

  @families = proof_only(@families + [@roots[first..].map(root => root.node)])
  @roots.truncate(first)
  @roots.push(Root { node: @nodes.size, start })
  @nodes.push(Node { start, end: @leaves.size, child_count: count })
  @parents.push(none)
}

pub spec fn Shape.has_group(self, start: Int, end: Int) -> Bool {
  any node in @nodes { node.is_group(start, end) }
}

// Returns the same leaves with only some of the groups. The others' children take their places.
pub fn Shape.with_only(self, is_kept: [Bool]) -> Shape {
  require is_kept.size == @nodes.size
  claim every node in result.nodes { node.child_count == 0 or @has_group(node.start, node.end) }
  claim every start: Int {
    every end: Int {
      result.has_group(start, end)
        == any at, node in @nodes { is_kept[at] and node.is_group(start, end) }
    }
  }

  var shape = Shape.new()
  for done, next in @nodes {
    invariant every start: Int {
      every end: Int {
        shape.has_group(start, end)
          == any at in 0..done { is_kept[at] and @nodes[at].is_group(start, end) }
      }
    }

    if next.child_count == 0 { shape.add_leaf() } else if is_kept[done] { shape.enclose(next) }
  }

  shape
}

// Returns the shape that's left when some leaves go. `kept_before` says how many are kept before
// each position, and then how many in all.
pub fn Shape.with_leaves(self, kept_before: [Size]) -> Shape {
  require kept_before.size == @leaves.size + 1
  claim every start: Int {
    every end: Int {
      result.has_group(start, end)
        == any node in @nodes { node.shrinks_to(start, end, kept_before) }
    }
  }

  var shape = Shape.new()
  for done, next in @nodes {
    invariant every start: Int {
      every end: Int {
        shape.has_group(start, end)
          == any at in 0..done { @nodes[at].shrinks_to(start, end, kept_before) }
      }
    }

    rest = Node { ..next, start: kept_before[next.start], end: kept_before[next.end] }
    if rest.start == rest.end { continue }

    // A group that's left with one member is just that member, which was the last to be added.
    if shape.nodes.last() is some(last) and last.start == rest.start and last.end == rest.end {
      continue
    }

    if rest.end == rest.start + 1 { shape.add_leaf() } else { shape.enclose(rest) }
  }

  shape
}

// Joins the last few trees, which have to cover just this group's leaves.
fn Shape.enclose(edit self, group: Node) {
  claim every start: Int {
    every end: Int {
      @has_group(start, end) == ((old self).has_group(start, end) or group.is_group(start, end))
    }
  }

  first = @roots.partition_point(root => root.start < group.start)
  count = @roots.size - first
  if count < 2 or @roots[first].start != group.start or @leaves.size != group.end {
    panic("a group comes straight after its descendants")
  }

  @join(count)
}

// Returns a node's children, from left to right.
pub fn Shape.children(self, node: Size) -> List<Size> {
  claim node < @nodes.size and result == @families[node]

  var children = List<Size>(), next = node
  for done in 0..@nodes[node].child_count {
    spec family = @families[node]

    invariant children.size == done
    invariant every at, child in children { child == family[family.size - 1 - at] }
    invariant if done < family.size { next == family[family.size - 1 - done] + 1 }

    children.push(next - 1)
    next = @leaves[@nodes[next - 1].start]
  }

  children.reversed()
}

// Returns the lowest node that covers both positions.
pub fn Shape.common_ancestor(self, first: Size, second: Size) -> Size {
  claim result < @nodes.size and @nodes[result].covers(first) and @nodes[result].covers(second)
  claim every other in @nodes {
    if other.covers(first) and other.covers(second) { other.contains(@nodes[result]) }
  }

  var node = @leaves[first]
  while not @nodes[node].covers(second) {
    node = @parents[node] else panic("a finished shape has one root")
  }

  node
}

pub spec fn Shape.separates(self, first: Int, second: Int, odd: Int) -> Bool {
  any node in @nodes { node.separates(first, second, odd) }
}

// How a leaf stands to a subject: the highest node that has it without the subject, and the lowest
// that has both. These settle every statement about the two and a third.
pub data Bearing { apart: Node, together: Node }

pub spec fn Shape.has_bearing(self, subject: Int, leaf: Int, bearing: Bearing) -> Bool {
  every third: Size {
    @separates(subject, leaf, third) != bearing.together.covers(third)
      and @separates(leaf, third, subject) == bearing.apart.covers(third)
  }
}

pub fn Shape.bearing(self, subject: Size, leaf: Size) -> Bearing {
  claim @has_bearing(subject, leaf, result)

  var node = @leaves[leaf], apart = Node { start: 0, end: 0, child_count: 0 }
  while not @nodes[node].covers(subject) {
    invariant node < @nodes.size and @nodes[node].covers(leaf)
    invariant apart.end == 0
      or (@nodes.has(apart) and apart.covers(leaf) and not apart.covers(subject))
    invariant every other in @nodes {
      if other.covers(leaf) { other.contains(@nodes[node]) or apart.contains(other) }
    }

    apart = @nodes[node]
    node = @parents[node] else panic("a finished shape has one root")
  }

  Bearing { apart, together: @nodes[node] }
}
