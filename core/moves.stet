// Moves one branch of a tree, and works out how many statements each place for it would satisfy.

import ./constraint { Outline }
import ./cut { Layout }
import ./divide { Division }
import ./shape { Node, Shape }
import ./tally { Tally }

// A branch can become a child of a group, or make a new group of two with any other branch.
pub type Place = into(Size) | beside(Size)

// The place has to be outside the branch. A group that's left with one child goes.
pub fn moved(division: Division, branch: Size, place: Place) -> Division {
  shape = division.shape
  first = shape.leaves[shape.nodes[branch].start]
  var steps = List<Node>()
  for at, node in shape.nodes {
    if first <= at <= branch { continue }
    if place == :into(at) { steps.extend(shape.nodes[first..=branch]) }
    change = Int(place == :into(at)) - Int(shape.parents[branch] == at)
    steps.push(Node { ..node, child_count: node.child_count + change })
    if place == :beside(at) {
      steps.extend(shape.nodes[first..=branch])
      steps.push(Node { ..node, child_count: 2 })
    }
  }

  var rebuilt = Division { shape: Shape.new() }
  for step in steps {
    if step.child_count == 0 {
      rebuilt.shape.add_leaf()
      rebuilt.items.push(division.items[step.start])
    } else {
      rebuilt.shape.join(step.child_count)
    }
  }

  rebuilt
}

// Some opinions, and where each item is in them.
pub type Voters { pub readonly outlines: List<Outline>, seats_by_item: List<List<Seat>> }

data Seat { outline: Size, leaf: Size }

pub fn Voters.new(take outlines: List<Outline>, item_count: Size) -> Voters {
  var seats_by_item = List.filled(item_count, List<Seat>())
  for outline in 0..outlines.size {
    for at, leaf in outlines[outline].leaves {
      seats_by_item[leaf.item].push(Seat { outline, leaf: at })
    }
  }

  Voters { outlines, seats_by_item }
}

// How many of their statements a tree satisfies. The tally counts each at all three of its items.
pub fn Voters.score(self, division: Division) -> Int {
  tally = Tally.of(division.shape, Layout(division.items).positions, @outlines)
  tally.by_position.sum(mentions => mentions.satisfied) / 3
}

// How many more statements would hold with a branch in each place than where it is. Places within
// the branch mean nothing.
pub data Gains { into: List<Int>, beside: List<Int> }

pub fn Gains.at(self, place: Place) -> Int {
  match place {
    :into(node) => @into[node]
    :beside(node) => @beside[node]
  }
}

// A move only affects the statements that have just one item in the branch. Say that's x, and the
// other two meet at some node. Then ab|x is lost when the branch goes into that node, and xa|b is
// won when it goes on to the child that has a. So each gain is a sum of such changes from the root.
pub fn Voters.gains(self, division: Division, layout: Layout, branch: Size) -> Gains {
  shape = division.shape
  moving = shape.nodes[branch]
  var census = Census { counts: List.filled(shape.nodes.size, Count {}) }
  for item in division.items[moving.start..moving.end] {
    for seat in @seats_by_item[item] {
      census.add_opinion(@outlines[seat.outline], seat.leaf, shape, layout, moving)
    }
  }

  var gains = Gains {
    into: List.filled(shape.nodes.size, 0),
    beside: List.filled(shape.nodes.size, 0),
  }

  for node, count in reverse census.counts {
    if shape.parents[node] is some(parent) { gains.beside[node] = gains.into[parent] + count.won }
    gains.into[node] = gains.beside[node] - count.lost
  }

  current = gains.into[shape.parents[branch] else panic("the root can't move")]
  for edit gain in gains.into { gain -= current }
  for edit gain in gains.beside { gain -= current }
  gains
}

// Counts the statements about x and two other items, by adding an opinion's items to the nodes
// above them. It goes from the farthest of x's offshoots to the nearest, and the time is how many
// offshoots it has begun. Counts are only cleared when they're next used, so a small opinion is
// quick.
data Census { counts: List<Count>, time: Int = 0, height_began: Int = 0, opinion_began: Int = 0 }

data Count {
  // The statements that are won by reaching the node, and lost by going into it.
  won: Int = 0,
  lost: Int = 0,
  // When an item was last added, and how many it then had: of that opinion, of offshoots that are
  // farther from x, and of the same offshoot.
  time: Int = 0,
  all: Int = 0,
  farther: Int = 0,
  same: Int = 0,
}

fn Census.add_opinion(
  edit self,
  outline: Outline,
  x: Size,
  shape: Shape,
  layout: Layout,
  moving: Node,
) {
  @opinion_began = @time + 1
  var height: u32? = none
  for offshoot in reverse outline.offshoots(x) {
    @time += 1
    if height != offshoot.height { @height_began = @time }
    height = offshoot.height
    for leaf in outline.leaves[offshoot.start..offshoot.end] {
      position = layout.positions[leaf.item]
      if not moving.covers(position) { @add_item(shape.leaves[position], shape.parents) }
    }
  }
}

// At each node above it, the item meets those that the node has and its child doesn't.
fn Census.add_item(edit self, leaf: Size, parents: [Size?]) {
  var child = leaf, below = @visit(leaf)
  while parents[child] is some(node) {
    here = @visit(node)
    @counts[child].won += here.farther - below.farther
    @counts[node].lost += here.same - below.same
    (child, below) = (node, here)
  }
}

// Which counts are stale is hard to predict, so arithmetic is twice as fast here as an `if`.
fn Census.visit(edit self, node: Size) -> Count {
  edit count = @counts[node]
  all = count.all * Int(count.time >= @opinion_began)
  count.farther += (all - count.farther) * Int(count.time < @height_began)
  count.same = count.same * Int(count.time == @time) + 1
  count.all = all + 1
  count.time = @time
  count
}
