// Checks that studies which are large, but not hard, take seconds at most.

import closeness {
  Compromise, Opinion, Tree, build, build_by_agreement, build_dropping_conflicts, support, trim,
}
import random
import ./helpers/samples { binary_tree, chain, flat_tree, numbered, poll }
import ./helpers/timer { quickly, timed }

fn count_cited(opinions: [Opinion]) -> Size {
  _ = build(opinions) catch tangle { return tangle.citations.size }
  0
}

// Each answer is about the next three items of a ring, and the conflict needs them all.
fn check_long_conflict(size: Size) {
  names = List.filled_by(size + 1, at => "x{at + 1}") + ["x1"]
  ring = List.filled_by(size, at => Opinion.answer(names[at], names[at + 1], odd: names[at + 2]))
  cited = quickly("a long conflict", () => count_cited(ring))
  if cited != size { panic("a failure cited {cited} of {size} answers") }
}

fn as_tree(opinion: Opinion) -> Opinion {
  :answer(said) = opinion.content else return opinion
  Opinion.tree(Tree.parse("(({said.first}, {said.second}), {said.odd})"), trust: opinion.trust)
}

fn is_same(one: Compromise, other: Compromise) -> Bool {
  one.tree == other.tree
    and one.dropped.list() == other.dropped.list()
    and one.dropped.count_by_opinion == other.dropped.count_by_opinion
}

fn check_answers_as_trees(count: Size) {
  answers = poll(count)
  trees = answers.map(answer => as_tree(answer))
  found = quickly("dropping among {count} trees", () => build_dropping_conflicts(trees))
  if not is_same(found, build_dropping_conflicts(answers)) { panic("trees lost other statements") }
}

// What else a study of answers has.
type Mix = nothing | tree_first | tree_last | many_trusts | new_items

fn Mix.opinions(self, answers: [Opinion]) -> List<Opinion> {
  var rng = random.new(1)
  larger = List.filled(1, Opinion.tree(binary_tree(12, edit rng)))
  match self {
    :nothing => answers
    :tree_first => larger + answers
    :tree_last => answers + larger
    :many_trusts => answers.map(answer => Opinion { ..answer, trust: rng.below(20) })
    :new_items => List.filled_by(answers.size, at => {
      // One dispute keeps coming up, while the other answers each bring in an item.
      match at % 4 {
        0 => Opinion.answer("a", "b", odd: "c")
        2 => Opinion.answer("a", "c", odd: "b")
        else => Opinion.answer("a", "new {at}", odd: "b")
      }
    })
  }
}

type Way = dropping | agreement

fn Way.build(self, opinions: [Opinion]) -> Compromise {
  match self {
    :dropping => build_dropping_conflicts(opinions)
    :agreement => build_by_agreement(opinions)
  }
}

// A limit is several times what's needed.
fn check_trees_cost_as_answers(way: Way, mix: Mix, count: Size) {
  answers = mix.opinions(poll(count))
  (_, time) = timed(() => way.build(answers))
  for share in [50, 100] {
    trees = List.filled_by(answers.size, at => if at % 100 < share {
      as_tree(answers[at])
    } else {
      answers[at]
    })

    job = "{way} with {mix}, and {share}% of {count} answers as trees"
    _ = quickly(job, () => way.build(trees), limit: time * 10 + 1s)
  }
}

fn check_unplaced_items(size: Size) {
  flat = flat_tree(["a", "b", "c"] + List.filled_by(size - 3, at => "x{at}"))
  var opinions: List<Opinion> = [Opinion.tree(flat), Opinion.answer("a", "b", odd: "c")]
  tree = quickly("building", () => build(opinions))
  groups = quickly("support", () => {
    support(tree, opinions).groups
      .map(group => "{group.items.join(" ")} {group.backing}/{group.votes}")
  })

  if groups != ["a b 1/{size - 1}"] { panic("support gave {groups}") }
  if quickly("trimming", () => trim(tree, opinions, 0)) != tree { panic("a group was trimmed") }
  if quickly("trimming", () => trim(tree, opinions, 50)) != flat { panic("a group was left") }

  opinions.push(Opinion.answer("a", "c", odd: "b"))
  lost = quickly("agreement", () => build_by_agreement(opinions)).dropped.count_by_opinion
  if lost is not [0, 0, 1] | [0, 1, 0] { panic("agreement dropped {lost}") }
}

// The flat trees share some of the study's items, and come before it with any trust.
fn check_flat_trees_add_little(study: [Opinion], flat_size: Size, flat_count: Size) {
  (_, time) = timed(() => build_by_agreement(study))
  for trust in -1..=1 {
    flats = List.filled_by(flat_count, at => {
      names = List.filled_by(flat_size, item => "{at * flat_size + item}")
      Opinion.tree(flat_tree(names), trust: trust)
    })

    opinions = flats + study
    job = "{flat_count} flat trees of {flat_size} with trust {trust}"
    limit = time * 2 + 5s
    tree = quickly("agreement on {job}", () => build_by_agreement(opinions), limit).tree
    _ = quickly("support of {job}", () => support(tree, opinions).groups.size, limit)
    _ = quickly("trimming with {job}", () => trim(tree, opinions, 50), limit)
  }
}

// Each group of a chain has one more item than the last, and only that item's pairs are its own.
fn check_flat_votes_on_chain(size: Size) {
  deepest = chain(numbered(size))
  opinions = [Opinion.tree(flat_tree(deepest.items))]
  is_right = quickly("support of a chain", () => {
    support(deepest, opinions).groups.all(group => group.votes == group.items.size - 1)
  })

  if not is_right { panic("a flat tree cast the wrong votes") }
}

fn main() {
  for size in [20_000, 100_000] {
    var rng = random.new(1)
    trees = List.filled_by(500, _ => Opinion.tree(binary_tree(8, edit rng)))
    for study in [poll(20_000), trees] {
      check_flat_trees_add_little(study, size, 1)
      check_flat_trees_add_little(study, 4, size / 4)
    }

    check_flat_votes_on_chain(size)
  }

  for size in [25_000, 100_000] { check_unplaced_items(size) }
  for size in [20_000, 200_000] { check_long_conflict(size) }
  for count in [4000, 20_000] {
    for way in Way.all {
      for mix in Mix.all { check_trees_cost_as_answers(way, mix, count) }
    }

    check_answers_as_trees(count)
  }
}
