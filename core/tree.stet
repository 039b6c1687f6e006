// A hierarchy of named items, which is both what users pass in and what they get back.

part comparison, notation, removal, walk, writing, proofs/removal, proofs/walk, proofs/writing

import scan
import ./shape { Node, Shape }
import ./statement { RepeatedItem, Statement }

pub type Tree {
  // The items from left to right.
  pub readonly items: List<Text>,
  internal readonly positions: Map<Text, Size>,
  internal readonly shape: Shape,
}
  // An item has one position, so none is in the tree twice.
  claim every at, item in @items { @positions.get(item) == at }
  claim every item, at in @positions { at < @items.size and @items[at] == item }
  // It's one tree, with an item on each leaf.
  claim @shape.is_finished() and @items.size == @shape.leaves.size

// Equal trees have their branches in the same order. To ignore that, see if each `honors` the
// other.
Tree is Equal

// What it means to satisfy a statement: the tree has all three items, and some group has the pair
// without the odd one.
pub spec fn Tree.shows(self, statement: Statement) -> Bool {
  @positions.get(statement.first) is some(first)
    and @positions.get(statement.second) is some(second)
    and @positions.get(statement.odd) is some(odd)
    and any node in @shape.nodes { node.separates(first, second, odd) }
}

// Puts the items on the shape's leaves, from left to right.
internal fn Tree.of_shape(take shape: Shape, take items: List<Text>) -> Tree fails RepeatedItem {
  require shape.is_finished(), items.size == shape.leaves.size
  claim succeeds == (old items).all_distinct(item => item)
  claim if succeeds { result.items == old items }

  var positions = Map<Text, Size>()
  for at, item in items {
    invariant every earlier, place in positions { place < at and items[place] == earlier }

    if positions.has(item) { fail RepeatedItem { item } }
    positions[item] = at
  }

  Tree { items, positions, shape }
}

// Returns the tree of one item.
pub fn Tree.leaf(item: Str) -> Tree {
  claim result.items is [only] and only == item

  var shape = Shape.new(), positions = Map<Text, Size>()
  shape.add_leaf()
  positions[item] = 0
  Tree { items: [item], positions, shape }
}

// Returns the tree whose top group has these members. An empty tree adds nothing.
pub fn Tree.group(members: [Tree]) -> Tree fails RepeatedItem {
  spec all = members.flat_map(member => member.items)

  claim succeeds == all.all_distinct(item => item)
  claim if succeeds { result.items == all }

  var shape = Shape.new(), items = List<Text>()
  for at, member in members {
    invariant items == members[..at].flat_map(done => done.items)

    items.extend(member.items)
    for node in member.shape.nodes {
      if node.child_count == 0 { shape.add_leaf() } else { shape.join(node.child_count) }
    }
  }

  shape.join(members.count(member => not member.items.is_empty()))
  Tree.of_shape(shape, items)
}

// Returns the tree that has no group but its root. The items have to be distinct.
internal fn Tree.flat(take items: List<Text>) -> Tree {
  claim result.items == old items
  claim every statement: Statement { not result.shows(statement) }

  var shape = Shape.new()
  for _ in items {
    invariant every node in shape.nodes { node.end == node.start + 1 }

    shape.add_leaf()
  }

  shape.join(items.size)
  Tree.of_shape(shape, items) catch _ { panic("the items are distinct") }
}

pub fn Tree.has(self, item: Str) -> Bool { @positions.has(item) }

// Whether the tree has all three items, and a group that has the pair without the odd one.
pub fn Tree.satisfies(self, statement: Statement) -> Bool {
  claim result == @shows(statement)

  first = @positions.get(statement.first) else return false
  second = @positions.get(statement.second) else return false
  odd = @positions.get(statement.odd) else return false
  not @shape.nodes[@shape.common_ancestor(first, second)].covers(odd)
}
