// The search for a tree, which is the BUILD algorithm of Aho, Sagiv, Szymanski and Ullman.
//
// Within a group, each statement whose three items are all there ties its pair together. The parts
// that hang together become the group's children, and are divided in turn.

import graph { UnionFind }
import ./constraint { Constraint, Item, Outline, Triple }
import ./shape { Shape }

// Some items in rising order, and all that's been said about those items alone.
pub data Group { items: List<Item> = [], triples: List<Triple> = [], outlines: List<Outline> = [] }

// A tree of numbered items, which are listed from left to right.
pub data Division { shape: Shape, items: List<Item> }

// Returns where each item is, from the left.
pub fn Division.positions(self) -> List<Size> {
  var positions = List.filled(@items.size, Size(0))
  for at, item in @items { positions[item] = at }
  positions
}

// A group that can't be divided, as just enough statements to tie all of its items together.
pub data Stuck { ties: List<Triple> }

pub fn Group.of(item_count: Size, constraints: [Constraint]) -> Group {
  var group = Group { items: List.filled_by(item_count, item => Item(item)) }
  for constraint in constraints { group.add(constraint) }
  group
}

fn Group.add(edit self, constraint: Constraint) {
  match constraint {
    :triple(triple) => @triples.push(triple)
    :outline(outline) => @outlines.push(outline)
  }
}

// A tree can be as deep as it has items, so the recursion keeps its own stack of these.
type Task = divide(Group) | join(Size)

// The group has to have every item from 0 up.
pub fn divide(take whole: Group) -> Division fails Stuck {
  var division = Division { shape: Shape.new(), items: [] }
  var slots = List.filled(whole.items.size, u32(0)), tasks: List<Task> = [:divide(whole)]
  while tasks.pop() is some(task) {
    match take task {
      :join(count) => division.shape.join(count)
      :divide(group) => if group.items is [item] {
        division.shape.add_leaf()
        division.items.push(item)
      } else {
        var parts = group.split(edit slots)
        tasks.push(:join(parts.size))
        while parts.pop() is some(part) { tasks.push(:divide(part)) }
      }
    }
  }

  division
}

// `slots` is working space, with a number for each item of the whole problem.
fn Group.split(take self, edit slots: [u32]) -> List<Group> fails Stuck {
  for at, item in @items { slots[item] = u32(at) }
  var sets = UnionFind.new(), ties = List<Triple>()
  @each_tie(tie => if sets.union(slots[tie.first], slots[tie.second]) { ties.push(tie) })
  part_count = @items.size - ties.size
  if part_count == 1 { fail Stuck { ties } }

  // Each item's slot becomes the number of its part. A set's root is its first item.
  var next_part: u32 = 0
  for at, item in @items {
    root = sets.find(at)
    slots[item] = if root == at { next_part } else { slots[@items[root]] }
    if root == at { next_part += 1 }
  }

  @distribute(slots, part_count)
}

fn Group.each_tie(self, visit: fn(Triple)) {
  for outline in @outlines { outline.each_tie(visit) }
  for triple in @triples { visit(triple) }
}

// A statement whose odd one lands apart from its pair is now satisfied, so no part gets it.
fn Group.distribute(take self, part_of: [u32], part_count: Size) -> List<Group> {
  var parts = List.filled(part_count, Group {})
  for item in @items { parts[part_of[item]].items.push(item) }
  for triple in @triples {
    part = part_of[triple.first]
    if part_of[triple.odd] == part { parts[part].triples.push(triple) }
  }

  // The branches that land in the same part stay one tree.
  var latest_outline = List.filled(part_count, -1)
  for index, outline in @outlines {
    if outline.leaves.size < 3 { continue }
    bounds = outline.branch_bounds()
    for branch in 1..bounds.size {
      leaves = outline.leaves[bounds[branch - 1]..bounds[branch]]
      part = part_of[leaves[0].item]
      edit outlines = parts[part].outlines
      if latest_outline[part] != index {
        outlines.push(Outline { leaves: [], opinion: outline.opinion })
      }

      latest_outline[part] = index
      outlines[outlines.size - 1].leaves.extend(leaves)
    }
  }

  parts
}

// Part of a stuck group that's stuck too. Each tie joins the next item to an earlier one.
pub data Knot { items: List<Item>, ties: List<Triple> }

// One bad answer can leave a whole collection stuck. This starts from the tie that closed the
// group, and only takes in what's needed to reach the odd ones.
pub fn Stuck.knot(self) -> Knot {
  closing = @ties[@ties.size - 1]
  var way_back = @ways_back_to(closing.first)
  var knot = Knot { items: [closing.first], ties: [] }, wanted: List<Item> = [closing.second]
  while wanted.last() is some(item) {
    tie = way_back.get(item) else {
      _ = wanted.pop()
      continue
    }

    if way_back.has(tie.partner_of(item)) {
      wanted.push(tie.partner_of(item))
    } else {
      knot.items.push(item)
      knot.ties.push(tie)
      wanted.push(tie.odd)
      _ = way_back.swap_remove(item)
    }
  }

  knot
}

// Returns, for each other item, the first tie on the path from it to `root`.
fn Stuck.ways_back_to(self, root: Item) -> Map<Item, Triple> {
  var ties_of = Map<Item, List<Triple>>()
  for tie in @ties {
    for item in [tie.first, tie.second] { ties_of.get_or_insert(item, []).push(tie) }
  }

  var way_back = Map<Item, Triple>(), reached: List<Item> = [root]
  while reached.pop() is some(item) {
    for tie in ties_of[item] {
      partner = tie.partner_of(item)
      if partner == root or way_back.has(partner) { continue }
      way_back[partner] = tie
      reached.push(partner)
    }
  }

  way_back
}
