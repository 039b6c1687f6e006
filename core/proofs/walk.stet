// Why a walk reaches every node, and why children divide their parent's items.

part of tree

proof fn walk_agrees(tree: Tree, statement: Statement) {
  require tree.shape.nodes.size > 0
  claim tree.shows(statement)
    == (tree.items.has(statement.odd) and tree.walk_finds(tree.shape.nodes.size - 1, statement))

  if tree.shows(statement) {
    prove every at, node in tree.shape.nodes {
      if node.separates(
        tree.positions[statement.first],
        tree.positions[statement.second],
        tree.positions[statement.odd],
      ) {
        tree.walk_finds(tree.shape.nodes.size - 1, statement)
      }
    } by {
      found_from_root(tree, at, statement)
    }
  } else if tree.items.has(statement.odd) {
    never_found(tree, tree.shape.nodes.size - 1, statement)
  }
}

proof fn found_from_root(tree: Tree, node: Size, statement: Statement) {
  require node < tree.shape.nodes.size, tree.walk_finds(node, statement)
  claim tree.walk_finds(tree.shape.nodes.size - 1, statement)
  decreases tree.shape.nodes.size - node

  if tree.shape.families.find_where(family => family.has(node)) is some(parent) {
    found_from_root(tree, parent, statement)
  }
}

proof fn never_found(tree: Tree, node: Size, statement: Statement) {
  require node < tree.shape.nodes.size, tree.items.has(statement.odd), not tree.shows(statement)
  claim not tree.walk_finds(node, statement)
  decreases node

  prove every child in tree.shape.families[node] { not tree.walk_finds(child, statement) } by {
    never_found(tree, child, statement)
  }
}

proof fn children_add_up(parent: Branch, children: [Branch], count: Int) {
  spec tree = parent.tree
  spec family = tree.shape.families[parent.node]

  require 0 < count <= children.size, children.size == family.size
  require every at, child in children { identical(child.tree, tree) and child.node == family[at] }

  spec start = tree.shape.nodes[parent.node].start
  spec end = tree.shape.nodes[family[count - 1]].end
  claim start <= end
  claim children[..count].flat_map(child => child.tree.items_under(child.node))
    == tree.items[start..end]

  claim children[..count].map(child => child.written()).join(", ")
    == tree.list_of(parent.node, count)

  decreases count

  if count > 1 { children_add_up(parent, children, count - 1) }
}
