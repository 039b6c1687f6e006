// Walks a tree, and finds the same groups that the other claims speak of.

part of tree

// A group or a single item of a tree, which it borrows.
pub type Branch { tree: read Tree, node: Size }
  claim @node < @tree.shape.nodes.size

// Returns the branch that has every item, or none if the tree is empty.
pub fn Tree.root(self) -> Branch? {
  claim (result is none) == @items.is_empty()
  claim if result is some(root) { root.items() == @items }

  // The tree satisfies a statement just when a walk finds its pair without its odd one.
  claim if result is some(root) {
    every statement: Statement {
      @shows(statement) == (@items.has(statement.odd) and root.leads_to(statement))
    }
  }

  root = Branch { tree: self, node: try Size.of(@shape.nodes.size - 1) }
  prove every statement: Statement {
    @shows(statement) == (@items.has(statement.odd) and root.leads_to(statement))
  } by {
    walk_agrees(self, statement)
  }

  root
}

// Returns all the items under this branch.
pub fn Branch.items(self) -> [Text] {
  claim result == @tree.items_under(@node)

  node = @tree.shape.nodes[@node]
  @tree.items[node.start..node.end]
}

// A single item has no children, and a group has at least two.
pub fn Branch.children(self) -> List<Branch> {
  claim result.is_empty() == (@items().size == 1) and result.size != 1

  // They divide its items among them, in order.
  claim result.is_empty()
    or result.flat_map(child => child.tree.items_under(child.node)) == @items()

  // This is what it means for a walk to find a statement's group.
  claim every statement: Statement {
    @leads_to(statement)
      == (sets_apart(@items(), statement) or any child in result { child.leads_to(statement) })
  }

  // A group's text lists them.
  claim result.is_empty()
    or @written() == "(" + result.map(child => child.written()).join(", ") + ")"

  children = @tree.shape.children(@node).map(node => Branch { tree: @tree, node })
  proof if not children.is_empty() { children_add_up(self, children, children.size) }
  children
}

spec fn Tree.items_under(self, node: Int) -> [Text] {
  if @shape.nodes.get(node) is some(range) { @items[range.start..range.end] } else { [] }
}

spec fn sets_apart(group: [Text], statement: Statement) -> Bool {
  group.has(statement.first) and group.has(statement.second) and not group.has(statement.odd)
}

// Whether this branch, or one below it, has the statement's pair without its odd one.
pub spec fn Branch.leads_to(self, statement: Statement) -> Bool {
  @tree.walk_finds(@node, statement)
}

spec fn Tree.walk_finds(self, node: Size, statement: Statement) -> Bool {
  decreases node

  node < @shape.nodes.size
    and (sets_apart(@items_under(node), statement)
      or any child in @shape.families[node] { @walk_finds(child, statement) })
}
