// Checks that trees of three items take about as long as the answers that say the same.

import closeness { Compromise, Opinion, Tree, build_by_agreement, build_dropping_conflicts }
import random
import ./helpers/samples { binary_tree, poll }
import ./helpers/timer { quickly, timed }

fn as_tree(opinion: Opinion) -> Opinion {
  :answer(said) = opinion.content else return opinion
  Opinion.tree(Tree.parse("(({said.first}, {said.second}), {said.odd})"), trust: opinion.trust)
}

fn is_same(one: Compromise, other: Compromise) -> Bool {
  one.tree == other.tree
    and one.dropped.list() == other.dropped.list()
    and one.dropped.count_by_opinion == other.dropped.count_by_opinion
}

fn check_answers_as_trees(count: Size) {
  answers = poll(count)
  trees = answers.map(answer => as_tree(answer))
  found = quickly("dropping among {count} trees", () => build_dropping_conflicts(trees))
  if not is_same(found, build_dropping_conflicts(answers)) { panic("trees lost other statements") }
}

// What else a study of answers has.
type Mix = nothing | tree_first | tree_last | many_trusts | new_items

fn Mix.opinions(self, answers: [Opinion]) -> List<Opinion> {
  var rng = random.new(1)
  larger = List.filled(1, Opinion.tree(binary_tree(12, edit rng)))
  match self {
    :nothing => answers
    :tree_first => larger + answers
    :tree_last => answers + larger
    :many_trusts => answers.map(answer => Opinion { ..answer, trust: rng.below(20) })
    :new_items => List.filled_by(answers.size, at => {
      // One dispute keeps coming up, while the other answers each bring in an item.
      match at % 4 {
        0 => Opinion.answer("a", "b", odd: "c")
        2 => Opinion.answer("a", "c", odd: "b")
        else => Opinion.answer("a", "new {at}", odd: "b")
      }
    })
  }
}

type Way = dropping | agreement

fn Way.build(self, opinions: [Opinion]) -> Compromise {
  match self {
    :dropping => build_dropping_conflicts(opinions)
    :agreement => build_by_agreement(opinions)
  }
}

// A limit is several times what's needed.
fn check_trees_cost_as_answers(way: Way, mix: Mix, count: Size) {
  answers = mix.opinions(poll(count))
  (_, time) = timed(() => way.build(answers))
  for share in [50, 100] {
    trees = List.filled_by(answers.size, at => if at % 100 < share {
      as_tree(answers[at])
    } else {
      answers[at]
    })

    job = "{way} with {mix}, and {share}% of {count} answers as trees"
    _ = quickly(job, () => way.build(trees), limit: time * 10 + 1s)
  }
}

fn main() {
  for count in [4000, 20_000] {
    for way in Way.all {
      for mix in Mix.all { check_trees_cost_as_answers(way, mix, count) }
    }

    check_answers_as_trees(count)
  }
}
