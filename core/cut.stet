// The evidence that a statement can't be kept along with some others, and the proof that it's
// conclusive.
//
// Suppose that some statements tie a group into two sides, and their odd ones are in the group too.
// A tree that satisfies them can only divide the group between those sides. So it breaks every
// statement within the group that would tie one side to the other.

part proofs/cut

import graph { UnionFind }
import ./constraint { Item, Triple }
import ./shape { Node }
import ./tree { Tree }

// A tree that might have been returned instead, and the names that the numbers stand for.
pub spec data Rival { tree: Tree, names: List<Text> }

// An item that the tree lacks is outside all of its groups.
pub spec fn Rival.place(self, item: Int) -> Int {
  if @names.get(item) is some(name) and @tree.positions.get(name) is some(at) { at } else { -1 }
}

pub spec fn Rival.satisfies(self, triple: Triple) -> Bool {
  @tree.shape.separates(@place(triple.first), @place(triple.second), @place(triple.odd))
}

// Where each item is in a row of them all.
pub type Layout { pub readonly positions: List<Size> }
  claim @positions.all_distinct(position => position)

pub fn Layout.new(row: [Item]) -> Layout {
  var positions = List.filled(row.size, Size(0))
  for at, item in row { positions[item] = at }
  for item, at in positions {
    if row[at] != item { panic("the search lost an item") }
  }

  Layout { positions }
}

pub type Side = left | right | outside

// The side of each position, from `start` on.
pub data Cut { start: Size, sides: List<Side> }

pub fn Cut.side_of(self, item: Item, layout: Layout) -> Side {
  position = layout.positions.get(item) else return :outside
  @sides.get(position - @start) else :outside
}

pub spec fn is_crossing(first: Side, second: Side, odd: Side) -> Bool {
  first != second and first != :outside and second != :outside and odd != :outside
}

pub spec fn Cut.is_crossed_by(self, triple: Triple, layout: Layout) -> Bool {
  is_crossing(
    @side_of(triple.first, layout),
    @side_of(triple.second, layout),
    @side_of(triple.odd, layout),
  )
}

// Returns the two sides that the ties connect to the positions `left` and `right`, or none if they
// have an odd one on neither. Their items have to be in `span`.
pub fn Cut.of(ties: [Triple], layout: Layout, span: Node, left: Size, right: Size) -> Cut? {
  claim if result is some(cut) {
    every triple: Triple {
      every rival: Rival {
        if cut.is_crossed_by(triple, layout) and rival.satisfies(triple) {
          any tie in ties { not rival.satisfies(tie) }
        }
      }
    }
  }

  positions = layout.positions
  var sets = UnionFind.new()
  for at, tie in ties {
    invariant every region: Region {
      if region.respects(ties[..at]) {
        every one, here in positions {
          every other, there in positions {
            if sets.smallest_in_set(here - span.start) == sets.smallest_in_set(there - span.start) {
              region.has(one) == region.has(other)
            }
          }
        }
      }
    }

    _ = sets.union(positions[tie.first] - span.start, positions[tie.second] - span.start)
  }

  labels = sets.labels(span.end - span.start)
  (left_label, right_label) = (labels[left - span.start], labels[right - span.start])
  cut = Cut {
    start: span.start,
    sides: labels.map(label => if label == left_label {
      Side.left
    } else if label == right_label {
      :right
    } else {
      :outside
    }),
  }

  if ties.any(tie => cut.side_of(tie.odd, layout) == :outside) { return none }

  // Each side is one of the sets.
  prove cut.is_tied_by(ties, layout)
  prove every triple: Triple {
    every rival: Rival {
      if cut.is_crossed_by(triple, layout) and rival.satisfies(triple) {
        any tie in ties { not rival.satisfies(tie) }
      }
    }
  } by {
    breaks_a_tie(cut, layout, ties, triple, rival)
  }

  cut
}
