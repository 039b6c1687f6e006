// The statements that a tree makes, and whether another tree satisfies them.

part of tree

// Returns every statement that the tree satisfies. That's up to one for every three items, so it's
// only for small trees.
pub fn Tree.statements(self) -> List<Statement> {
  var statements = List<Statement>()
  for first in 0..@items.size {
    for second in first + 1..@items.size {
      group = @shape.nodes[@shape.common_ancestor(first, second)]
      for odd in @items[..group.start] + @items[group.end..] {
        statements.push(Statement.of_distinct(@items[first], @items[second], odd))
      }
    }
  }

  statements
}

pub spec fn Tree.shows_all_of(self, partial: Tree) -> Bool {
  every statement: Statement {
    if partial.shows(statement) { @shows(statement) }
  }
}

// Whether this tree has all of a partial tree's items, and satisfies all of its statements. It
// doesn't list them: each group of the partial tree has to be a group here, once the items that the
// partial tree lacks are ignored.
pub fn Tree.honors(self, partial: Tree) -> Bool {
  claim if result { @shows_all_of(partial) }

  places = @places_of(partial) else return false
  has_groups(@shape, partial.shape, places, List.filled(places.size, true))
}

// Returns where each of a partial tree's items is in this one, if it has them all.
internal fn Tree.places_of(self, partial: Tree) -> List<Size>? {
  claim if result is some(places) {
    places.size == partial.items.size
      and every leaf, place in places { @positions.get(partial.items[leaf]) == place }
  }

  if not partial.items.all(item => @has(item)) { return none }
  partial.items.map(item => @positions[item])
}

// Whether `image` has just those of a partial shape's present leaves that `group` has.
spec fn is_image(image: Node, group: Node, places: [Size], is_present: [Bool]) -> Bool {
  every leaf, place in places {
    if is_present.get(leaf) == true {
      (image.start <= place < image.end) == (group.start <= leaf < group.end)
    }
  }
}

// `places` says where each leaf of `partial` is in `whole`. Those that aren't present are ignored.
internal fn has_groups(whole: Shape, partial: Shape, places: [Size], is_present: [Bool]) -> Bool {
  require is_present.size == places.size
  claim if result {
    every group in partial.nodes {
      if is_present[group.start..group.end].has(true) {
        any image in whole.nodes { is_image(image, group, places, is_present) }
      }
    }
  }

  by_place = List.filled_by(places.size, leaf => (places[leaf], leaf)).sorted_by(pair => pair.0)
  lows = List.filled_by(places.size, leaf => if is_present[leaf] {
    places[leaf]
  } else {
    Size(whole.leaves.size)
  })

  highs = List.filled_by(places.size, leaf => if is_present[leaf] { places[leaf] } else { Size(0) })
  for group in partial.nodes {
    leftmost = lows[group.start..group.end].min() else panic("no node is empty")
    rightmost = highs[group.start..group.end].max() else panic("no node is empty")
    if leftmost > rightmost { continue }  // None of its leaves is present.
    image = whole.nodes[whole.common_ancestor(leftmost, rightmost)]
    from = by_place.partition_point(pair => pair.0 < image.start)
    to = by_place.partition_point(pair => pair.0 < image.end)
    if not by_place[from..to].all(pair => group.covers(pair.1) or not is_present[pair.1]) {
      return false
    }
  }

  true
}
