// Runs a wide tree and a deep one through each call.

import closeness {
  Opinion, Statement, Tree, build, build_by_agreement, build_dropping_conflicts, trim,
}
import ./helpers/samples { chain, flat_tree, numbered }

fn halved(from: Int, to: Int) -> Text {
  if to - from == 1 {
    return if from == 0 { "((a, b), c)" } else { "{from}" }
  }

  middle = (from + to) / 2

  // allow(may-not-terminate): each call halves the range.
  "({halved(from, middle)}, {halved(middle, to)})"
}

// Both kinds of tree have ((a, b), c) at the bottom.
fn wide(size: Size) -> Tree { Tree.parse(halved(0, size)) }
fn deep(size: Size) -> Tree { chain(["a", "b", "c"] + numbered(size)) }

fn check_leaving_out(take whole: Tree, leave_out: [Str], expected: Tree) {
  opinions = [Opinion.tree(whole)]
  trees = [
    build(opinions, leave_out),
    build_dropping_conflicts(opinions, leave_out).tree,
    build_by_agreement(opinions, leave_out).tree,
  ]
  if trees.any(tree => tree != expected) { panic("leaving items out changed the rest of a tree") }
}

// A flat tree casts over 10^17 votes on the larger pile.
fn check_trimming_by_flat_tree() {
  items = numbered(1_200_000)
  tree = Tree.parse("(({items[..800_000].join(",")}), {items[800_000..].join(",")})")
  flat = flat_tree(items)
  if trim(tree, [Opinion.tree(flat)], 100) != flat { panic("a group without backing was left") }
}

fn main() {
  check_trimming_by_flat_tree()
  for tree in [wide(100_000), deep(3000)] {
    if build([Opinion.tree(tree)]) != tree { panic("a tree didn't come back as it was") }
    if build_by_agreement([Opinion.tree(tree)]).tree != tree { panic("agreement changed a tree") }
  }

  second_half = List.filled_by(50_000, at => "{50_000 + at}")
  check_leaving_out(wide(100_000), second_half, wide(50_000))
  top = List.filled_by(97_000, at => "{3000 + at}")
  check_leaving_out(deep(100_000), top, deep(3000))

  for tree in [wide(3000), deep(3000)] {
    if trim(tree, [Opinion.tree(tree)], 99) != tree { panic("a tree didn't back its own groups") }
  }

  for tree in [wide(1000), deep(300)] {
    opinions = [Opinion.tree(tree), Opinion.answer("b", "c", odd: "a", trust: 1)]
    lost = build_dropping_conflicts(opinions).dropped.list().map(citation => citation.statement)
    if lost != [Statement("a", "b", "c")] { panic("a small correction should cost one statement") }
    agreed = build_by_agreement(opinions).dropped.list().map(citation => citation.statement)
    if agreed != lost { panic("agreement should make the same correction") }
  }
}
