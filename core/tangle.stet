// The evidence that no tree can satisfy some statements, and the proof that it's conclusive.

import ./opinion { Citation, Opinion }
import ./shape { Node }
import ./statement { Statement }
import ./tree { Tree }

// A stuck group of items. Each citation ties the next item to an earlier one, apart from an odd one
// that's in the group too. So every way to divide the group breaks one of them.
pub data Tangle { items: List<Text>, citations: List<Citation> }

Tangle is Shown {
  fn text(self) -> Text {
    lines = @citations.map(citation => "\n- {citation}")
    "no tree can divide {@items.join(", ")}:{lines.join("")}"
  }
}

// Every tree breaks at least one of the cited statements.
pub spec fn Tangle.rules_out_every_tree(self) -> Bool {
  every tree: Tree {
    any citation in @citations { not tree.shows(citation.statement) }
  }
}

pub spec fn Tangle.has_each_cited_item_once(self) -> Bool {
  every item: Text {
    @items.count_of(item) == Int(any citation in @citations { citation.statement.mentions(item) })
  }
}

// Whether the cited statements were really made, and really leave the group stuck.
internal fn Tangle.is_genuine(self, opinions: [Opinion]) -> Bool {
  claim if result { @rules_out_every_tree() and @has_each_cited_item_once() }
  claim if result {
    every citation in @citations { citation.is_from(opinions) }
  }

  if not @is_stuck() { return false }
  prove every tree: Tree {
    any citation in @citations { not tree.shows(citation.statement) }
  } by {
    breaks_a_statement(self, tree)
  }

  @citations.all(citation => citation.is_accurate(opinions))
}

// The statement ties items[next] to an earlier item, apart from an item of the group.
spec fn ties_in(statement: Statement, items: [Text], next: Int) -> Bool {
  0 <= next < items.size
    and items.has(statement.odd)
    and ((statement.first == items[next] and items[..next].has(statement.second))
      or (statement.second == items[next] and items[..next].has(statement.first)))
}

spec fn Tangle.is_chain(self) -> Bool {
  @citations.size > 0
    and @items.size == @citations.size + 1
    and every at, citation in @citations { ties_in(citation.statement, @items, at + 1) }
}

fn Tangle.is_stuck(self) -> Bool {
  claim if result { @is_chain() and @items.all_distinct(item => item) }

  if @citations.is_empty() or @items.size != @citations.size + 1 { return false }
  group = Set.of(@items)
  if group.size != @items.size { return false }
  var tied = Set<Text>()
  for at, citation in @citations {
    invariant every item in tied { @items[..at].has(item) }
    invariant every done in 0..at { ties_in(@citations[done].statement, @items, done + 1) }

    tied.add(@items[at])
    next = @items[at + 1]
    statement = citation.statement
    is_tied = (statement.first == next and tied.has(statement.second))
      or (statement.second == next and tied.has(statement.first))
    if not is_tied or not group.has(statement.odd) { return false }
  }

  true
}

spec fn is_under(tree: Tree, node: Node, item: Text) -> Bool {
  tree.positions.get(item) is some(at) and node.start <= at < node.end
}

// The node has the first `count` items, but not the whole group.
spec fn has_only_part(tree: Tree, node: Node, items: [Text], count: Int) -> Bool {
  count <= items.size
    and (every at in 0..count { is_under(tree, node, items[at]) })
    and any item in items { not is_under(tree, node, item) }
}

// If a tree satisfied every statement, one node would have all of the items, and yet lack one.
proof fn breaks_a_statement(tangle: Tangle, tree: Tree) {
  require tangle.is_chain()
  claim any citation in tangle.citations { not tree.shows(citation.statement) }

  if every citation in tangle.citations { tree.shows(citation.statement) } {
    some_node_has_only_part(tangle, tree, tangle.items.size)
  }
}

// The node that satisfies the next statement shares an item with the node that has the earlier
// items. So one is inside the other, and the larger one has them all, but still lacks an odd one.
proof fn some_node_has_only_part(tangle: Tangle, tree: Tree, count: Int) {
  require tangle.is_chain(), 2 <= count <= tangle.items.size
  require every citation in tangle.citations { tree.shows(citation.statement) }
  claim any node in tree.shape.nodes { has_only_part(tree, node, tangle.items, count) }
  decreases count

  nodes = tree.shape.nodes
  statement = tangle.citations[count - 2].statement
  prove ties_in(statement, tangle.items, count - 1) and tree.shows(statement)
  found = nodes.first_where(
    node => is_under(tree, node, statement.first)
      and is_under(tree, node, statement.second)
      and not is_under(tree, node, statement.odd)
  )
  prove found is not none
  pair = found else return
  if count == 2 {
    prove has_only_part(tree, pair, tangle.items, count)
    return
  }

  some_node_has_only_part(tangle, tree, count - 1)
  if nodes.first_where(node => has_only_part(tree, node, tangle.items, count - 1))
      is some(earlier) {
    // Both have the earlier item that the statement ties the next one to.
    prove earlier.start < pair.end and pair.start < earlier.end
    larger = if pair.start <= earlier.start and earlier.end <= pair.end { pair } else { earlier }
    prove has_only_part(tree, larger, tangle.items, count)
  }
}
