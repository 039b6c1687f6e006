// Finds common ancestors in constant time. `Shape.common_ancestor` needs no table, but climbs the
// tree, which is too slow for millions of statements about a deep one.

import ./shape { Shape }

// A node comes after its descendants, so two leaves meet at the last of the nodes where the
// neighbors between them meet. Row k has that node for each leaf and the one 2^k further on.
pub type Ancestry { rows: List<List<u32>> }

pub fn Ancestry.new(shape: Shape) -> Ancestry {
  var rows = List<List<u32>>(), reach = 1
  while reach < shape.leaves.size {
    size = shape.leaves.size - reach
    row = if rows.last() is some(halves) {
      List.filled_by(size, at => max(halves[at], halves[at + reach / 2]))
    } else {
      List.filled_by(size, at => u32(shape.common_ancestor(at, at + 1)))
    }

    rows.push(row)
    reach *= 2
  }

  Ancestry { rows }
}

// Returns the lowest node that covers two different positions.
pub fn Ancestry.common_ancestor(self, first: Size, second: Size) -> Size {
  require first != second

  (left, right) = (min(first, second), max(first, second))
  level = (right - left).bit_width() - 1
  row = @rows[level]
  max(row[left], row[right - (1 << level)])
}
