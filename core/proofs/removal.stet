// Why taking items out of a tree changes nothing that it says about the others.

part of tree

// Each item that stays has moved to the position that counts those which stay before it.
spec fn are_closed_up(
  items: [Text],
  left_out: Set<Text>,
  kept: [Text],
  kept_before: [Size],
) -> Bool {
  kept_before.size == items.size + 1
    and kept_before[items.size] == kept.size
    and (every j in 0..kept_before.size {
      every i in 0..j { kept_before[i] <= kept_before[j] }
    })
    and every at, item in items {
      left_out.has(item)
        or (kept_before[at] < kept_before[at + 1] and kept.get(kept_before[at]) == item)
    }
}

// The items that stay are in the same order, so a group has the same ones after it shrinks.
proof fn says_the_same(
  whole: Tree,
  rest: Tree,
  left_out: Set<Text>,
  kept_before: [Size],
  statement: Statement,
) {
  require rest.items == whole.items.filter(item => not left_out.has(item))
  require are_closed_up(whole.items, left_out, rest.items, kept_before)
  require every start: Int {
    every end: Int {
      rest.shape.has_group(start, end)
        == any node in whole.shape.nodes { node.shrinks_to(start, end, kept_before) }
    }
  }

  claim rest.shows(statement) == (whole.shows(statement) and not statement.names_any(left_out))

  prove every item: Text {
    rest.positions.has(item) == (whole.positions.has(item) and not left_out.has(item))
  }

  if statement.names_any(left_out) { return }
  first = whole.positions.get(statement.first) else return
  second = whole.positions.get(statement.second) else return
  odd = whole.positions.get(statement.odd) else return
  (one, other, third) = (kept_before[first], kept_before[second], kept_before[odd])
  prove rest.positions.get(statement.first) == one
  prove rest.positions.get(statement.second) == other
  prove rest.positions.get(statement.odd) == third
  if whole.shape.nodes.first_where(node => node.separates(first, second, odd)) is some(group) {
    prove rest.shape.has_group(kept_before[group.start], kept_before[group.end])
    prove rest.shape.separates(one, other, third)
  }

  if rest.shape.nodes.first_where(node => node.separates(one, other, third)) is some(shrunk) {
    prove rest.shape.has_group(shrunk.start, shrunk.end)
    prove whole.shape.separates(first, second, odd)
  }
}
