// Runs a wide tree and a deep one through each call.

import closeness {
  Opinion, Statement, Tree, build, build_by_agreement, build_dropping_conflicts, trim,
}

// Both kinds of tree have ((a, b), c) at the bottom.
fn balanced(from: Int, to: Int) -> Text {
  if to - from == 1 {
    return if from == 0 { "((a, b), c)" } else { "{from}" }
  }

  middle = (from + to) / 2

  // allow(may-not-terminate): each call halves the range.
  "({balanced(from, middle)}, {balanced(middle, to)})"
}

fn chain(depth: Size) -> Text {
  "(".repeat(depth) + "((a, b), c)" + List.filled_by(depth, item => ", {item})").join("")
}

fn check_leaving_out(text: Str, leave_out: [Str], expected_text: Str) {
  (opinions, expected) = ([Opinion.tree(Tree.parse(text))], Tree.parse(expected_text))
  trees = [
    build(opinions, leave_out),
    build_dropping_conflicts(opinions, leave_out).tree,
    build_by_agreement(opinions, leave_out).tree,
  ]
  if trees.any(tree => tree != expected) { panic("leaving items out changed the rest of a tree") }
}

// A flat tree casts over 10^17 votes on the larger pile.
fn check_trimming_by_flat_tree() {
  items = List.filled_by(1_200_000, item => "{item}")
  tree = Tree.parse("(({items[..800_000].join(",")}), {items[800_000..].join(",")})")
  flat = Tree.parse("({items.join(",")})")
  if trim(tree, [Opinion.tree(flat)], 100) != flat { panic("a group without backing was left") }
}

fn main() {
  check_trimming_by_flat_tree()
  for text in [balanced(0, 100_000), chain(3000)] {
    tree = Tree.parse(text)
    if build([Opinion.tree(tree)]) != tree { panic("a tree didn't come back as it was") }
    if build_by_agreement([Opinion.tree(tree)]).tree != tree { panic("agreement changed a tree") }
  }

  second_half = List.filled_by(50_000, at => "{50_000 + at}")
  check_leaving_out(balanced(0, 100_000), second_half, balanced(0, 50_000))
  top = List.filled_by(97_000, at => "{3000 + at}")
  check_leaving_out(chain(100_000), top, chain(3000))

  for text in [balanced(0, 3000), chain(3000)] {
    tree = Tree.parse(text)
    if trim(tree, [Opinion.tree(tree)], 99) != tree { panic("a tree didn't back its own groups") }
  }

  for text in [balanced(0, 1000), chain(300)] {
    opinions = [Opinion.tree(Tree.parse(text)), Opinion.answer("b", "c", odd: "a", trust: 1)]
    lost = build_dropping_conflicts(opinions).dropped.list().map(citation => citation.statement)
    if lost != [Statement("a", "b", "c")] { panic("a small correction should cost one statement") }
    agreed = build_by_agreement(opinions).dropped.list().map(citation => citation.statement)
    if agreed != lost { panic("agreement should make the same correction") }
  }
}
