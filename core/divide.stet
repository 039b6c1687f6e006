// The search for a tree, which is the BUILD algorithm of Aho, Sagiv, Szymanski and Ullman.
//
// Within a group, each statement whose three items are all there ties its pair together. The parts
// that hang together become the group's children, and are divided in turn.

import graph { UnionFind }
import ./constraint { Constraint, Item, Outline, Triple }
import ./shape { Shape }

// Some items, and all that's been said about those items alone. Its parts come in the order of
// their first items. Ties are taken in the order that their constraints were added, which decides
// what a stuck group is blamed on.
pub type Group { items: List<Item> = [], triples: List<Triple> = [], trees: List<Turn> = [] }

// An outline, and how many of the group's triples were added before it.
data Turn { outline: Outline, triples_before: Size }

// A tree of numbered items, which are listed from left to right.
pub data Division {
  shape: Shape,
  items: List<Item> = [],
  // Why each group hangs together, if that was asked for. Where a child begins, this has one of the
  // statements that tie it and its siblings into one. The root's children aren't tied.
  links: List<Triple?> = [],
}

// A group that can't be divided, as just enough statements to tie all of its items together.
pub data Stuck { ties: List<Triple> }

// Its items count up from 0, and nothing has been said about them yet.
pub fn Group.new(item_count: Size) -> Group {
  Group { items: List.filled_by(item_count, item => Item(item)) }
}

// Adds the trees first, and then the answers.
pub fn Group.of(item_count: Size, constraints: [Constraint]) -> Group {
  var group = Group(item_count)
  var answers = List<Triple>()
  for constraint in constraints {
    if constraint is :triple(answer) { answers.push(answer) } else { group.add(constraint) }
  }

  group.add_triples(answers)
  group
}

pub fn Group.add(edit self, constraint: Constraint) {
  match constraint {
    :triple(triple) | :small_tree(triple) => @triples.push(triple)
    :outline(outline) => if outline.leaves.size >= 3 { @add_outline(outline) }
  }
}

pub fn Group.add_triples(edit self, triples: [Triple]) { @triples.extend(triples) }

fn Group.add_outline(edit self, take outline: Outline) {
  @trees.push(Turn { outline, triples_before: @triples.size })
}

// Visits the triples from one outline's turn to the next, and then that outline. The last of the
// triples have none after them.
fn Group.each_turn(self, visit: fn([Triple], read Outline?)) {
  var done: Size = 0
  for turn in @trees {
    visit(@triples[done..turn.triples_before], turn.outline)
    done = turn.triples_before
  }

  visit(@triples[done..], none)
}

// A group, with the statements that tied it together when its parent was divided.
data Part { group: Group = Group {}, ties: List<Triple> = [] }

// A tree can be as deep as it has items, so the recursion keeps its own stack of these.
type Task = divide(Part) | join(Size)

// The group has to have every item from 0 up.
pub fn divide(take whole: Group, with_links: Bool = false) -> Division fails Stuck {
  var division = Division { shape: Shape.new() }
  if with_links { division.links.grow_to(whole.items.size, none) }
  var slots = List.filled(whole.items.size, u32(0))
  var tasks: List<Task> = [:divide(Part { group: whole })]
  while tasks.pop() is some(task) {
    match take task {
      :join(count) => division.shape.join(count)
      :divide(Part { group, ties }) => if group.items is [item] {
        division.shape.add_leaf()
        division.items.push(item)
      } else {
        var parts = group.split(edit slots, with_links)
        if not ties.is_empty() { division.link(parts, ties, slots) }
        tasks.push(:join(parts.size))
        while parts.pop() is some(part) { tasks.push(:divide(part)) }
      }
    }
  }

  division
}

// Returns the same groups, as if their items had been divided in this order and not in rising
// order. It lists every item, and any that are new go at the top. The links may be lost.
pub fn Division.arranged(self, order: [Item]) -> Division {
  if order.size == @items.size and order.is_sorted() { return self }
  divide_alone(Outline.of(@shape, @items, opinion: 0), order)
}

// The same, for an outline whose items rise from left to right.
pub fn arranged_outline(take outline: Outline, order: [Item]) -> Outline {
  if order.size == outline.leaves.size and order.is_sorted() { return outline }
  opinion = outline.opinion
  division = divide_alone(outline, order)
  Outline.of(division.shape, division.items, opinion)
}

fn divide_alone(take outline: Outline, order: [Item]) -> Division {
  var group = Group { items: order }
  group.add_outline(outline)
  divide(group) catch _ { panic("one tree has no conflict") }
}

// Records just enough of a group's ties to connect its parts, whose items come next.
fn Division.link(edit self, parts: [Part], ties: [Triple], part_of: [u32]) {
  var sets = UnionFind.new(), position = @items.size, linked = 0
  for tie in ties {
    (one, other) = (part_of[tie.first], part_of[tie.second])
    if one == other or not sets.union(one, other) { continue }
    position += parts[linked].group.items.size
    @links[position] = tie
    linked += 1
    if linked == parts.size - 1 { return }
  }
}

// `slots` is working space, with a number for each item of the whole problem. It's left with the
// part that each of this group's items went to.
fn Group.split(take self, edit slots: [u32], with_ties: Bool) -> List<Part> fails Stuck {
  for at, item in @items { slots[item] = u32(at) }
  var sets = UnionFind.new(), ties = List<Triple>()
  @each_tie(tie => if sets.union(slots[tie.first], slots[tie.second]) { ties.push(tie) })
  part_count = @items.size - ties.size
  if part_count == 1 { fail Stuck { ties } }

  // Each item's slot becomes the number of its part. A set's root is its first item.
  var next_part: u32 = 0
  for at, item in @items {
    root = sets.find(at)
    slots[item] = if root == at { next_part } else { slots[@items[root]] }
    if root == at { next_part += 1 }
  }

  var parts = @distribute(slots, part_count)
  if with_ties {
    for edit part in parts { part.ties.reserve(part.group.items.size - 1) }
    for tie in ties { parts[slots[tie.first]].ties.push(tie) }
  }

  parts
}

fn Group.each_tie(self, visit: fn(Triple)) {
  @each_turn((triples, tree) => {
    for triple in triples { visit(triple) }
    if tree is some(outline) { outline.each_tie(visit) }
  })
}

// A statement whose odd one lands apart from its pair is now satisfied, so no part gets it.
fn Group.distribute(take self, part_of: [u32], part_count: Size) -> List<Part> {
  var parts = List.filled(part_count, Part {}), latest_turn = List.filled(part_count, -1), turn = 0
  for item in @items { parts[part_of[item]].group.items.push(item) }
  @each_turn((triples, tree) => {
    for triple in triples {
      part = part_of[triple.first]
      if part_of[triple.odd] == part { parts[part].group.triples.push(triple) }
    }

    outline = tree else return
    if outline.leaves.size < 3 { return }

    // The branches that land in the same part stay one tree.
    turn += 1
    bounds = outline.branch_bounds()
    for branch in 1..bounds.size {
      leaves = outline.leaves[bounds[branch - 1]..bounds[branch]]
      part = part_of[leaves[0].item]
      edit group = parts[part].group
      if latest_turn[part] == turn {
        group.trees[group.trees.size - 1].outline.leaves.extend(leaves)
      } else {
        group.add_outline(Outline { leaves, opinion: outline.opinion })
      }

      latest_turn[part] = turn
    }
  })

  parts
}
