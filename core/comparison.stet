// The statements that a tree makes, and whether another tree satisfies them.

part of tree

// Returns every statement that the tree satisfies. That's up to one for every three items, so it's
// only for small trees.
pub fn Tree.statements(self) -> List<Statement> {
  claim every statement: Statement { result.has(statement) == @shows(statement) }

  var statements = List<Statement>()
  for first in 0..@items.size {
    invariant every statement: Statement {
      statements.has(statement) == @shows_before(statement, first, 0)
    }

    for second in first + 1..@items.size {
      invariant every statement: Statement {
        statements.has(statement) == @shows_before(statement, first, second)
      }

      group = @shape.nodes[@shape.common_ancestor(first, second)]
      outsiders = @items[..group.start] + @items[group.end..]
      prove every item: Text {
        outsiders.has(item) == (@positions.get(item) is some(at) and not group.covers(at))
      }

      for done, odd in outsiders {
        invariant every statement: Statement {
          statements.has(statement)
            == (@shows_before(statement, first, second)
              or (statement.says(@items[first], @items[second], statement.odd)
                and outsiders[..done].has(statement.odd)))
        }

        statements.push(Statement.of_distinct(@items[first], @items[second], odd))
      }
    }
  }

  statements
}

// Whether the tree satisfies the statement, and its pair comes before this pair of positions.
spec fn Tree.shows_before(self, statement: Statement, first: Int, second: Int) -> Bool {
  @shows(statement)
    and @positions.get(statement.first) is some(one)
    and @positions.get(statement.second) is some(other)
    and (min(one, other) < first or (min(one, other) == first and max(one, other) < second))
}

pub spec fn Tree.shows_all_of(self, partial: Tree) -> Bool {
  every statement: Statement {
    if partial.shows(statement) { @shows(statement) }
  }
}

// Each of the other's groups is a group here too, with the same items in the same order.
pub spec fn Tree.has_every_group_of(self, other: Tree) -> Bool {
  @items == other.items and every node in other.shape.nodes {
    node.child_count == 0 or @shape.has_group(node.start, node.end)
  }
}

// Whether this tree has all of a partial tree's items, and satisfies all of its statements. It
// doesn't list them: each group of the partial tree has to be a group here, once the items that the
// partial tree lacks are ignored.
pub fn Tree.honors(self, partial: Tree) -> Bool {
  claim result == (@shows_all_of(partial) and every item in partial.items { @items.has(item) })

  places = @places_of(partial) else return false
  prove every first, one in places {
    every second, other in places {
      every odd, third in places {
        if @shows_all_of(partial) and partial.shape.separates(first, second, odd) {
          @shape.separates(one, other, third)
        }
      }
    }
  } by {
    separates_too(self, partial, places, first, second, odd)
  }

  has_groups(@shape, partial.shape, places, List.filled(places.size, true))
}

proof fn separates_too(
  whole: Tree,
  partial: Tree,
  places: [Size],
  first: Int,
  second: Int,
  odd: Int,
) {
  require places.size == partial.items.size
  require every leaf, place in places { whole.positions.get(partial.items[leaf]) == place }
  require 0 <= first < places.size, 0 <= second < places.size, 0 <= odd < places.size
  require whole.shows_all_of(partial), partial.shape.separates(first, second, odd)
  claim whole.shape.separates(places[first], places[second], places[odd])

  if first == second {
    prove whole.shape.nodes[whole.shape.leaves[places[first]]].separates(
      places[first],
      places[second],
      places[odd],
    )
    return
  }

  statement = Statement.of_distinct(partial.items[first], partial.items[second], partial.items[odd])
  prove whole.shows(statement)
}

// Returns where each of a partial tree's items is in this one, if it has them all.
internal fn Tree.places_of(self, partial: Tree) -> List<Size>? {
  claim (result is none) == any item in partial.items { not @items.has(item) }
  claim if result is some(places) {
    places.size == partial.items.size
      and every leaf, place in places { @positions.get(partial.items[leaf]) == place }
  }

  if not partial.items.all(item => @has(item)) { return none }
  partial.items.map(item => @positions[item])
}

// Whether `image` has just those of a partial shape's present leaves that `group` has.
spec fn is_image(image: Node, group: Node, places: [Size], is_present: [Bool]) -> Bool {
  every leaf, place in places {
    if is_present.get(leaf) == true {
      (image.start <= place < image.end) == (group.start <= leaf < group.end)
    }
  }
}

// `places` says where each leaf of `partial` is in `whole`. Those that aren't present are ignored.
internal fn has_groups(whole: Shape, partial: Shape, places: [Size], is_present: [Bool]) -> Bool {
  require is_present.size == places.size
  claim if result {
    every group in partial.nodes {
      if is_present[group.start..group.end].has(true) {
        any image in whole.nodes { is_image(image, group, places, is_present) }
      }
    }
  }

  claim result or any first, one in places {
    any second, other in places {
      any odd, third in places {
        partial.separates(first, second, odd) and not whole.separates(one, other, third)
      }
    }
  }

  by_place = List.filled_by(places.size, leaf => (places[leaf], leaf)).sorted_by(pair => pair.0)
  lows = List.filled_by(places.size, leaf => if is_present[leaf] {
    places[leaf]
  } else {
    Size(whole.leaves.size)
  })

  highs = List.filled_by(places.size, leaf => if is_present[leaf] { places[leaf] } else { Size(0) })
  for group in partial.nodes {
    leftmost = lows[group.start..group.end].min() else panic("no node is empty")
    rightmost = highs[group.start..group.end].max() else panic("no node is empty")
    if leftmost > rightmost { continue }  // None of its leaves is present.
    image = whole.nodes[whole.common_ancestor(leftmost, rightmost)]
    from = by_place.partition_point(pair => pair.0 < image.start)
    to = by_place.partition_point(pair => pair.0 < image.end)
    if not by_place[from..to].all(pair => group.covers(pair.1) or not is_present[pair.1]) {
      return false
    }
  }

  true
}
