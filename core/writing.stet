// Writes a tree as text, whose parentheses enclose the groups that a walk finds.

part of tree

// The text is what `parse` reads.
Tree is Shown {
  fn text(self) -> Text {
    claim if @root() is some(root) { result == root.written() } else { result == "" }

    spec nodes = @shape.nodes
    var opens = List.filled(@items.size, 0), closes = List.filled(@items.size, 0)
    for done, node in @shape.nodes {
      invariant every at, count in opens { count == opened(nodes[..done], at, at + 1) }
      invariant every at, count in closes { count == closed(nodes[..done], 0, at + 1) }

      if node.child_count == 0 { continue }
      opens[node.start] += 1
      closes[node.end - 1] += 1
    }

    var out = ""
    for at, item in @items {
      invariant out == @text_of_first(at)

      if at > 0 { out.add(", ") }
      out.add("(".repeat(opens[at]) + written_name(item) + ")".repeat(closes[at]))
    }

    proof if not nodes.is_empty() { text_is_root(self) }
    out
  }
}

// An item is written as its name, and a group as a list of its children in parentheses.
pub spec fn Branch.written(self) -> [u8] { @tree.text_of(@node) }

spec fn Tree.text_of(self, node: Size) -> [u8] {
  require node < @shape.nodes.size
  decreases (node, @shape.families[node].size + 1)

  child_count = @shape.families[node].size
  if child_count == 0 { return spelled(@items[@shape.nodes[node].start]) }
  "(" + @list_of(node, child_count) + ")"
}

spec fn Tree.list_of(self, node: Size, count: Int) -> [u8] {
  require node < @shape.nodes.size, 0 < count <= @shape.families[node].size
  decreases (node, count)

  last = @text_of(@shape.families[node][count - 1])
  if count == 1 { last } else { @list_of(node, count - 1) + ", " + last }
}

spec fn spelled(name: Str) -> [u8] {
  opaque

  is_bare = name.size > 0
    and name == name.trim()
    and name.find_in(punctuation) is none
    and not name.starts_with("\"")
    and not name.starts_with(no_break_space)
    and not name.ends_with(no_break_space)
  if is_bare { name } else { "'" + name.replace("'", "''") + "'" }
}

fn written_name(name: Str) -> Text {
  claim result == spelled(name)

  is_bare = not name.is_empty()
    and name == name.trim()
    and name.find_in(punctuation) is none
    and not name.starts_with("\"")
    and not name.starts_with(no_break_space)
    and not name.ends_with(no_break_space)
  if is_bare { name } else { "'{name.replace("'", "''")}'" }
}
