// Counts how well a tree agrees with some opinions, without listing their statements.
//
// Seen from an odd one, a tree falls into the branches that hang off its path to the root. The tree
// makes a statement about a pair just when both are in one of those. So comparing two trees'
// branches counts all the statements with that odd one at once.

import ./ancestry { Ancestry }
import ./constraint { Outline }
import ./shape { Node, Shape }

// The votes on a group's own statements.
pub data Votes { backing: Int = 0, cast: Int = 0 }

// The statements that name an item.
pub data Mentions { made: Int = 0, satisfied: Int = 0 }

pub data Tally { by_node: List<Votes>, by_position: List<Mentions> }

// `positions` says where each item of the outlines is in the shape.
pub fn Tally.of(shape: Shape, positions: [Size], outlines: [Outline]) -> Tally {
  var tally = Tally {
    by_node: List.filled(shape.nodes.size, Votes {}),
    by_position: List.filled(shape.leaves.size, Mentions {}),
  }

  ancestry = Ancestry(shape)
  for outline in outlines {
    if outline.leaves.size < 3 { continue }
    var members = members_of(outline, shape, ancestry, positions)
    tally.cast_votes(members, shape)
    if outline.is_flat() { continue }

    var piles = List.filled(members.size, Size(0)), counts = List.filled(members.size, 0)
    for at in 0..members.size {
      odd = members[at]
      piles[odd.leaf] = odd.leaf
      for offshoot in outline.offshoots(odd.leaf) {
        piles[offshoot.start..offshoot.end].fill(offshoot.start)
      }

      for edit member in members { member.pile = piles[member.leaf] }
      tally.add(odd.position, members, shape, edit counts)
    }
  }

  tally
}

// An item of an opinion.
data Member {
  leaf: Size,
  position: Size,
  // The node of the shape where it meets the member before it, or the root for the first.
  joint: Size,
  // Two members share a pile if the opinion has them closer to each other than to the odd one.
  pile: Size = 0,
}

// Returns them in the shape's order.
fn members_of(
  outline: Outline,
  shape: Shape,
  ancestry: Ancestry,
  positions: [Size],
) -> List<Member> {
  var members = List.filled_by(outline.leaves.size, leaf => {
    Member { leaf, position: positions[outline.leaves[leaf].item], joint: shape.nodes.size - 1 }
  })

  members.sort_by(member => member.position)
  for at in 1..members.size {
    members[at].joint = ancestry.common_ancestor(members[at - 1].position, members[at].position)
  }

  members
}

// An opinion votes on each of a group's own statements whose items it has, whatever it says.
fn Tally.cast_votes(edit self, members: [Member], shape: Shape) {
  // Each has a group's first member, and waits for the end of the group's next child.
  var open = List<(Size, Size)>()
  for end in 1..=members.size {
    joint = if end < members.size { members[end].joint } else { shape.nodes.size }
    var start = end - 1
    while open.last() is some((group, first)) and group <= joint {
      if shape.parents[group] is some(parent) {
        odd_ones = count_in(shape.nodes[parent], members) - count_in(shape.nodes[group], members)
        @by_node[group].cast += (start - first) * (end - start) * odd_ones
      }

      start = first
      _ = open.pop()
    }

    open.push((joint, start))
  }
}

fn count_in(node: Node, members: [Member]) -> Int {
  members.partition_point(member => member.position < node.end)
    - members.partition_point(member => member.position < node.start)
}

// Counts all the statements that one opinion makes with this odd one.
fn Tally.add(edit self, odd: Size, members: [Member], shape: Shape, edit counts: [Int]) {
  made = count_pairs(members, edit counts, (at, pairs) => { @by_position[at].made += pairs })
  @by_position[odd].made += made
  for branch in runs(members, joint => shape.nodes[joint].covers(odd)) {
    kept = count_pairs(branch, edit counts, (at, pairs) => { @by_position[at].satisfied += pairs })
    @by_position[odd].satisfied += kept

    var group: Size = 0
    for member in branch[1..] { group = max(group, member.joint) }
    if shape.parents[group] is some(parent) and shape.nodes[parent].covers(odd) {
      // A group's own pairs are all of its pairs, less those within one child.
      edit votes = @by_node[group]
      votes.backing += kept
      for child in runs(branch, joint => joint == group) {
        votes.backing -= count_pairs(child, edit counts, (_, _) => {})
      }
    }
  }
}

// Cuts the members at some of their joints, and returns the pieces that have a pair.
fn runs(members: [Member], is_cut: fn(Size) -> Bool) -> List<[Member]> {
  var pieces = List<[Member]>(), start = 0
  for end in 1..=members.size {
    if end < members.size and not is_cut(members[end].joint) { continue }
    if end - start > 1 { pieces.push(members[start..end]) }
    start = end
  }

  pieces
}

// Returns how many pairs share a pile, and visits each position with how many of them it's in.
// `counts` is working space, with a zero for each pile.
fn count_pairs(members: [Member], edit counts: [Int], visit: fn(Size, Int)) -> Int {
  var pairs = 0
  for member in members {
    pairs += counts[member.pile]
    counts[member.pile] += 1
  }

  for member in members { visit(member.position, counts[member.pile] - 1) }
  for member in members { counts[member.pile] = 0 }
  pairs
}
