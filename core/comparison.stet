// The statements that a tree makes, and whether another tree satisfies them.

part of tree

// Returns every statement that the tree satisfies. That's up to one for every three items, so it's
// only for small trees.
pub fn Tree.statements(self) -> List<Statement> {
  var statements = List<Statement>()
  for first in 0..@items.size {
    for second in first + 1..@items.size {
      group = @shape.nodes[@shape.common_ancestor(first, second)]
      for odd in @items[..group.start] + @items[group.end..] {
        statements.push(Statement.of_distinct(@items[first], @items[second], odd))
      }
    }
  }

  statements
}

pub spec fn Tree.shows_all_of(self, partial: Tree) -> Bool {
  every statement: Statement {
    if partial.shows(statement) { @shows(statement) }
  }
}

// Whether this tree has all of a partial tree's items, and satisfies all of its statements. It
// doesn't list them: each group of the partial tree has to be a group here, once the items that the
// partial tree lacks are ignored.
pub fn Tree.honors(self, partial: Tree) -> Bool {
  claim if result { @shows_all_of(partial) }

  if not partial.items.all(item => @has(item)) { return false }
  places = partial.items.map(item => @positions[item])
  has_groups(@shape, partial.shape, places)
}

// Whether `image` has just those leaves of a partial shape that `group` has.
spec fn is_image(image: Node, group: Node, places: [Size]) -> Bool {
  every leaf, place in places {
    (image.start <= place < image.end) == (group.start <= leaf < group.end)
  }
}

// `places` says where each leaf of `partial` is in `whole`.
fn has_groups(whole: Shape, partial: Shape, places: [Size]) -> Bool {
  claim if result {
    every group in partial.nodes {
      any image in whole.nodes { is_image(image, group, places) }
    }
  }

  by_place = List.filled_by(places.size, leaf => (places[leaf], leaf)).sorted_by(pair => pair.0)
  for group in partial.nodes {
    members = places[group.start..group.end]
    leftmost = members.min() else panic("no node is empty")
    rightmost = members.max() else panic("no node is empty")
    image = whole.nodes[whole.common_ancestor(leftmost, rightmost)]
    from = by_place.partition_point(pair => pair.0 < image.start)
    to = by_place.partition_point(pair => pair.0 < image.end)
    if not by_place[from..to].all(pair => group.covers(pair.1)) { return false }
  }

  true
}
