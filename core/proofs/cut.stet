// Why no tree satisfies all of a cut's ties, and a statement that crosses it.

part of cut

// The items under one node of a rival.
spec data Region { rival: Rival, node: Node }

spec fn Region.has(self, item: Int) -> Bool { @node.start <= @rival.place(item) < @node.end }

spec fn Region.respects(self, ties: [Triple]) -> Bool {
  every tie in ties { @has(tie.first) == @has(tie.second) }
}

// A region that parts no tie's pair has all of a side, or none of it.
spec fn Cut.is_tied_by(self, ties: [Triple], layout: Layout) -> Bool {
  every region: Region {
    if region.respects(ties) {
      every one: Item {
        every other: Item {
          if @side_of(one, layout) == @side_of(other, layout)
              and @side_of(one, layout) != :outside {
            region.has(one) == region.has(other)
          }
        }
      }
    }
  }
}

// The region has the triple's pair, but lacks an item of the group.
spec fn Region.is_partial(self, cut: Cut, layout: Layout, triple: Triple) -> Bool {
  @has(triple.first)
    and @has(triple.second)
    and any item: Item { cut.side_of(item, layout) != :outside and not @has(item) }
}

// If the rival satisfied them all, the largest such region would part no tie's pair. So it would
// have both sides in full, and yet lack an item.
proof fn breaks_a_tie(cut: Cut, layout: Layout, ties: [Triple], triple: Triple, rival: Rival) {
  require cut.is_tied_by(ties, layout),
    every tie in ties { cut.side_of(tie.odd, layout) != :outside }
  require cut.is_crossed_by(triple, layout), rival.satisfies(triple)
  claim any tie in ties { not rival.satisfies(tie) }

  if any tie in ties { not rival.satisfies(tie) } { return }
  prove any node in rival.tree.shape.nodes {
    Region { rival, node }.is_partial(cut, layout, triple)
  }

  partial =
    rival.tree.shape.nodes.filter(node => Region { rival, node }.is_partial(cut, layout, triple))
  prove partial.size > 0
  if partial.max_by(node => node.end - node.start) is some(top) {
    largest = Region { rival, node: top }
    prove rival.tree.shape.nodes.has(top) and largest.is_partial(cut, layout, triple)
    prove every node in rival.tree.shape.nodes {
      if Region { rival, node }.is_partial(cut, layout, triple) {
        node.end - node.start <= top.end - top.start
      }
    }

    prove largest.respects(ties)
  }
}
