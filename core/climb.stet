// Improves a tree one move at a time.

import ./cut { Layout }
import ./divide { Division }
import ./moves { Place, Voters, moved }
import ./shape { Shape }
import ./tally { Tally }

// Offers each branch a move. Returns a tree that satisfies more of the voters' statements, or none
// if no move gives one. It still satisfies all that's `fixed`, which `start` has to.
//
// A move renumbers the nodes and changes what's broken, so some branches may miss their turn. None
// does if nothing moves.
pub fn climb(start: Division, voters: Voters, fixed: Voters) -> Division? {
  var division = copy start, layout = Layout(start.items), has_moved = false
  mentions = Tally.of(start.shape, layout.positions, voters.outlines).by_position
  has_loss = layout.positions.map(at => mentions[at].satisfied < mentions[at].made)
  for branch in 0..start.shape.nodes.size {
    node = division.shape.nodes.get(branch) else break
    if is_worth_moving(division.shape, branch)
        and division.items[node.start..node.end].any(item => has_loss[item])
        and best_place(division, layout, branch, voters, fixed) is some(place) {
      division = moved(division, branch, place)
      layout = Layout(division.items)
      has_moved = true
    }
  }

  if has_moved { division } else { none }
}

// Groups move too, since a misplaced group's items would hold each other back. One that's most of
// its parent would be slow to weigh, and its siblings can move past it instead.
fn is_worth_moving(shape: Shape, branch: Size) -> Bool {
  parent = shape.nodes[shape.parents[branch] else return false]
  node = shape.nodes[branch]
  2 * (node.end - node.start) <= parent.end - parent.start
}

fn best_place(
  division: Division,
  layout: Layout,
  branch: Size,
  voters: Voters,
  fixed: Voters,
) -> Place? {
  moving = division.shape.nodes[branch]
  gains = voters.gains(division, layout, branch)
  var better = List<Place>()
  for at, node in division.shape.nodes {
    if at <= branch and moving.covers(node.start) { continue }
    if gains.beside[at] > 0 { better.push(:beside(at)) }
    if gains.into[at] > 0 and node.child_count > 0 { better.push(:into(at)) }
  }

  if better.is_empty() { return none }
  costs = fixed.gains(division, layout, branch)
  better.retain(place => costs.at(place) == 0)
  better.max_by(place => gains.at(place))
}
