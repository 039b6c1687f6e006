// Compares leaving items out with striking them from every opinion by hand.

import closeness {
  Branch, Citation, Opinion, Tangle, Tree, build, build_by_agreement, build_dropping_conflicts,
}
import random
import ./made_up { random_opinions }
import ./study { Study }

fn struck(branch: Branch, leave_out: [Str]) -> Tree {
  if branch.items() is [item] and not leave_out.has(item) { return Tree.leaf(item) }

  // allow(may-not-terminate): a child has fewer items than its parent.
  Tree.group(branch.children().map(child => struck(child, leave_out)))
}

// The opinions that are left, the index that each came from, and the items that none of them has.
data ByHand { opinions: List<Opinion> = [], origins: List<Size> = [], strays: List<Text> = [] }

fn ByHand.new(given: [Opinion], leave_out: [Str]) -> ByHand {
  var by_hand = ByHand {}
  for at, opinion in given {
    if opinion.content is :tree(tree) and tree.root() is some(root) {
      by_hand.opinions.push(Opinion { ..opinion, content: :tree(struck(root, leave_out)) })
    } else if opinion.items().any(item => leave_out.has(item)) {
      continue
    } else {
      by_hand.opinions.push(opinion)
    }

    by_hand.origins.push(at)
  }

  missing = items_of(given).difference(items_of(by_hand.opinions))
  by_hand.strays = missing.keys().filter(item => not leave_out.has(item)).sorted()
  by_hand
}

fn items_of(opinions: [Opinion]) -> Set<Text> {
  Set.of(opinions.flat_map(opinion => opinion.items()))
}

fn ByHand.with_strays(self, tree: Tree) -> Tree {
  branches = if tree.root() is some(root) and tree.items.size > 1 {
    root.children().map(child => struck(child, []))
  } else {
    List.filled(1, tree)
  }

  Tree.group(branches + @strays.map(item => Tree.leaf(item)))
}

fn ByHand.renumbered(self, citations: [Citation]) -> List<Citation> {
  citations.map(citation => Citation { ..citation, opinion: @origins[citation.opinion] })
}

fn compare(given: [Opinion], leave_out: [Str]) {
  by_hand = ByHand(given, leave_out)
  for (found, expected) in [
    (build_dropping_conflicts(given, leave_out), build_dropping_conflicts(by_hand.opinions)),
    (build_by_agreement(given, leave_out), build_by_agreement(by_hand.opinions)),
  ] {
    lost = by_hand.renumbered(expected.dropped.list())
    expect found.tree == by_hand.with_strays(expected.tree)
    expect found.dropped.list() == lost
    expect found.dropped.count_by_opinion
      == List.filled_by(given.size, at => Size(lost.count(citation => citation.opinion == at)))
  }

  tree = build(given, leave_out) catch found {
    _ = build(by_hand.opinions) catch expected {
      expect found == Tangle { ..expected, citations: by_hand.renumbered(expected.citations) }
      return
    }

    panic("it only fails when the items aren't struck by hand")
  }

  expect tree == by_hand.with_strays(build(by_hand.opinions))
}

test "leaving items out is the same as striking them by hand" (seed: u64) {
  var rng = random.new(seed)
  for _ in 0..5 {
    item_count = 3 + rng.below(10)
    opinions = random_opinions(item_count, edit rng)

    // There may be no names, repeated ones, or one that nobody mentions.
    name_count = rng.below(if rng.below(4) == 0 { 2 * item_count } else { 4 })
    names = List.filled_by(name_count, _ => "{rng.below(item_count + 1)}")
    compare(opinions, names)
  }
}

test "the same holds of larger studies" {
  set_time_limit(120s)
  var rng = random.new(u64(each(0..2)))
  var study = if each(true, false) {
    Study.of_card_sorts(60, 20, edit rng)
  } else {
    Study.of_overlapping_trees(50, 16, edit rng)
  }

  study.add_guesses(100, edit rng)
  names = List.filled_by(10, _ => "{rng.below(study.item_count)}")
  compare(study.opinions, names)
}
