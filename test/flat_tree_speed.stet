// Checks that flat trees of unplaced items add seconds at most to agreement, support and trimming.

import closeness { Opinion, build, build_by_agreement, support, trim }
import random
import ./helpers/samples { binary_tree, chain, flat_tree, numbered, poll }
import ./helpers/timer { quickly, timed }

fn check_unplaced_items(size: Size) {
  flat = flat_tree(["a", "b", "c"] + List.filled_by(size - 3, at => "x{at}"))
  var opinions: List<Opinion> = [Opinion.tree(flat), Opinion.answer("a", "b", odd: "c")]
  tree = quickly("building", () => build(opinions))
  groups = quickly("support", () => {
    support(tree, opinions).groups
      .map(group => "{group.items.join(" ")} {group.backing}/{group.votes}")
  })

  if groups != ["a b 1/{size - 1}"] { panic("support gave {groups}") }
  if quickly("trimming", () => trim(tree, opinions, 0)) != tree { panic("a group was trimmed") }
  if quickly("trimming", () => trim(tree, opinions, 50)) != flat { panic("a group was left") }

  opinions.push(Opinion.answer("a", "c", odd: "b"))
  lost = quickly("agreement", () => build_by_agreement(opinions)).dropped.count_by_opinion
  if lost is not [0, 0, 1] | [0, 1, 0] { panic("agreement dropped {lost}") }
}

// The flat trees share some of the study's items, and come before it with any trust.
fn check_flat_trees_add_little(study: [Opinion], flat_size: Size, flat_count: Size) {
  (_, time) = timed(() => build_by_agreement(study))
  for trust in -1..=1 {
    flats = List.filled_by(flat_count, at => {
      names = List.filled_by(flat_size, item => "{at * flat_size + item}")
      Opinion.tree(flat_tree(names), trust: trust)
    })

    opinions = flats + study
    job = "{flat_count} flat trees of {flat_size} with trust {trust}"
    limit = time * 2 + 5s
    tree = quickly("agreement on {job}", () => build_by_agreement(opinions), limit).tree
    _ = quickly("support of {job}", () => support(tree, opinions).groups.size, limit)
    _ = quickly("trimming with {job}", () => trim(tree, opinions, 50), limit)
  }
}

// Each group of a chain has one more item than the last, and only that item's pairs are its own.
fn check_flat_votes_on_chain(size: Size) {
  deepest = chain(numbered(size))
  opinions = [Opinion.tree(flat_tree(deepest.items))]
  is_right = quickly("support of a chain", () => {
    support(deepest, opinions).groups.all(group => group.votes == group.items.size - 1)
  })

  if not is_right { panic("a flat tree cast the wrong votes") }
}

fn main() {
  for size in [20_000, 100_000] {
    var rng = random.new(1)
    trees = List.filled_by(500, _ => Opinion.tree(binary_tree(8, edit rng)))
    for study in [poll(20_000), trees] {
      check_flat_trees_add_little(study, size, 1)
      check_flat_trees_add_little(study, 4, size / 4)
    }

    check_flat_votes_on_chain(size)
  }

  for size in [25_000, 100_000] { check_unplaced_items(size) }
}
