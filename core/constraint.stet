// Opinions in the form that the search works on, where each item is a number.

import ./opinion { Citation }
import ./shape { Shape }
import ./statement { Statement }

pub type Item = u32

// A statement, and the index of the opinion that made it.
pub data Triple { first: Item, second: Item, odd: Item, opinion: u32 }

// A partial tree, as its leaves from left to right. It stands for all the tree's statements, of
// which there are too many to list.
pub data Outline { leaves: List<Leaf>, opinion: u32 }

// `height` is where this leaf meets the one before it, and means nothing for the first. Any two
// leaves meet at the greatest height between them.
pub data Leaf { item: Item, height: u32 }

// Make a tree's constraint with `of_tree`, so that its form can be told from what it says.
pub type Constraint =
  // An answer, or a statement that's been taken out of a tree.
  | triple(Triple)
  // A tree of three items that isn't flat, as the one statement that it makes. That's many times
  // quicker to copy and to search with than its outline.
  | small_tree(Triple)
  // Any other tree.
  | outline(Outline)

pub fn Constraint.of_tree(take outline: Outline) -> Constraint {
  if outline.leaves.size != 3 or outline.is_flat() { return :outline(outline) }
  if outline.leaves[1].height < outline.leaves[2].height {
    :small_tree(outline.triple(0, 1, 2))
  } else {
    :small_tree(outline.triple(1, 2, 0))
  }
}

// Makes a small tree into the answer that says the same, for where the difference has no say.
pub fn Constraint.treat_as_answer(edit self) {
  if self is :small_tree(triple) { self = :triple(triple) }
}

pub fn Constraint.each_item(self, visit: fn(Item)) {
  match self {
    :triple(triple) | :small_tree(triple) => for item in [triple.first, triple.second, triple.odd] {
      visit(item)
    }
    :outline(outline) => for leaf in outline.leaves { visit(leaf.item) }
  }
}

// Gives each item the number that's listed for it.
pub fn Constraint.renumber(edit self, numbers: [Item]) {
  match edit self {
    :triple(triple) | :small_tree(triple) => {
      triple.first = numbers[triple.first]
      triple.second = numbers[triple.second]
      triple.odd = numbers[triple.odd]
    }
    :outline(outline) => for edit leaf in outline.leaves { leaf.item = numbers[leaf.item] }
  }
}

// How many items there are from 0 up to its highest.
pub fn Constraint.item_count(self) -> Size {
  var count: Size = 0
  @each_item(item => { count = max(count, Size(item) + 1) })
  count
}

pub fn Constraint.opinion(self) -> Size {
  match self {
    :triple(triple) | :small_tree(triple) => triple.opinion
    :outline(outline) => outline.opinion
  }
}

// An answer says just what a tree of its three items would.
pub fn Constraint.as_outline(self) -> Outline {
  match self {
    :outline(outline) => outline
    :triple(triple) | :small_tree(triple) => Outline {
      leaves: [
        Leaf { item: triple.first, height: 0 },
        Leaf { item: triple.second, height: 1 },
        Leaf { item: triple.odd, height: 2 },
      ],
      opinion: triple.opinion,
    }
  }
}

// Whether it has no group but its root, and so makes no statement.
pub fn Outline.is_flat(self) -> Bool {
  @leaves.size < 3 or @leaves[2..].all(leaf => leaf.height == @leaves[1].height)
}

pub fn Triple.partner_of(self, item: Item) -> Item {
  if item == @first { @second } else { @first }
}

pub spec fn Triple.states(self, statement: Statement, names: [Text]) -> Bool {
  names.get(@first) is some(first)
    and names.get(@second) is some(second)
    and names.get(@odd) is some(odd)
    and statement.says(first, second, odd)
}

pub fn Triple.statement(self, names: [Text]) -> Statement {
  Statement.of_distinct(names[@first], names[@second], names[@odd])
}

pub fn Triple.citation(self, names: [Text], author: Str) -> Citation {
  claim result.opinion == @opinion and result.author == author
  claim every statement: Statement { @states(statement, names) == (statement == result.statement) }

  Citation { statement: @statement(names), opinion: @opinion, author }
}

// A node comes after its descendants, so its index serves as its height.
pub fn Outline.of(shape: Shape, items: [Item], opinion: u32) -> Outline {
  var leaves = items.map(item => Leaf { item, height: 0 })
  for node in 0..shape.nodes.size {
    for at, child in shape.children(node) {
      if at > 0 { leaves[shape.nodes[child].start].height = u32(node) }
    }
  }

  Outline { leaves, opinion }
}

// Returns where each branch of the root starts, and then where the last one ends.
pub fn Outline.branch_bounds(self) -> List<Size> {
  var bounds: List<Size> = [0], top: u32 = 0
  for at in 1..@leaves.size {
    height = @leaves[at].height
    if height > top {
      top = height
      bounds.truncate(1)
    }

    if height == top { bounds.push(at) }
  }

  bounds.push(@leaves.size)
  bounds
}

// The leaves of a branch that hangs off the path from a subject to the root, and where it does.
pub data Offshoot { start: Size, end: Size, height: u32 }

// Returns the branches that divide all the other leaves among them, from the nearest out.
pub fn Outline.offshoots(self, subject: Size) -> List<Offshoot> {
  var offshoots = List<Offshoot>(), left = subject, right = subject + 1
  while left > 0 or right < @leaves.size {
    if right == @leaves.size or (left > 0 and @leaves[left].height <= @leaves[right].height) {
      (end, height) = (left, @leaves[left].height)
      left -= 1
      while left > 0 and @leaves[left].height < height { left -= 1 }
      offshoots.push(Offshoot { start: left, end, height })
    } else {
      (start, height) = (right, @leaves[right].height)
      right += 1
      while right < @leaves.size and @leaves[right].height < height { right += 1 }
      offshoots.push(Offshoot { start, end: right, height })
    }
  }

  offshoots
}

// Visits just enough of the tree's statements to tie each branch of its root together. All the
// others only tie items of the same branch.
pub fn Outline.each_tie(self, visit: fn(Triple)) {
  bounds = @branch_bounds()
  for branch in 1..bounds.size {
    start = bounds[branch - 1]
    outsider = if start == 0 { bounds[1] } else { 0 }
    if bounds[branch] - start < 2 { continue }
    (first, odd) = (@leaves[start].item, @leaves[outsider].item)
    for leaf in @leaves[start + 1..bounds[branch]] {
      visit(Triple { first, second: leaf.item, odd, opinion: @opinion })
    }
  }
}

pub fn Outline.triple(self, first: Size, second: Size, odd: Size) -> Triple {
  Triple {
    first: @leaves[first].item,
    second: @leaves[second].item,
    odd: @leaves[odd].item,
    opinion: @opinion,
  }
}

// Returns the tree that's left when only some of its items are kept.
pub fn Outline.restricted(self, keeps: fn(Item) -> Bool) -> Outline {
  var leaves = List<Leaf>(), height: u32 = 0
  for leaf in @leaves {
    height = max(height, leaf.height)
    if not keeps(leaf.item) { continue }
    leaves.push(Leaf { item: leaf.item, height })
    height = 0
  }

  Outline { leaves, opinion: @opinion }
}

pub fn Outline.without(self, items: Set<Item>) -> Constraint {
  Constraint.of_tree(@restricted(item => not items.has(item)))
}

// Starts from the tree without some of its items, and visits it as each of those is put back.
pub fn Outline.put_back(self, items: Set<Item>, visit: fn(Outline, Item)) {
  var waiting = copy items
  for next in items {
    _ = waiting.swap_remove(next)
    visit(@restricted(item => not waiting.has(item)), next)
  }
}

// Visits each of the tree's statements that mentions this item, with the other two from left to
// right. The audit expects that order.
pub fn Outline.each_triple_with(self, item: Item, visit: fn(Triple)) {
  subject = @leaves.find_where(leaf => leaf.item == item) else panic("the item is in the tree")

  // The height at which each leaf meets the subject.
  var meets = List.filled(@leaves.size, u32(0))
  for at in reverse 0..subject { meets[at] = max(meets[at + 1], @leaves[at + 1].height) }
  for at in subject + 1..@leaves.size { meets[at] = max(meets[at - 1], @leaves[at].height) }

  for left in 0..@leaves.size {
    var between: u32 = 0
    for right in left + 1..@leaves.size {
      between = max(between, @leaves[right].height)
      if left == subject or right == subject { continue }
      if meets[left] < meets[right] {
        visit(@triple(subject, left, right))
      } else if meets[right] < meets[left] {
        visit(@triple(subject, right, left))
      } else if between < meets[left] {
        visit(@triple(left, right, subject))
      }
    }
  }
}
