// People keep their results. So these tests pin exact ones, even where the rules allow others.

import closeness {
  Opinion, Tree, build, build_by_agreement, build_dropping_conflicts, support, trim,
}
import codec
import random { Rng }
import sha256
import /test/helpers/samples { random_tree }
import ./made_up { random_opinions }
import ./shorthand { answer, answers, cited, copies_of, partial, tangle_of }

test "a tie between two answers falls by the items' names, in either order" {
  (texts, expected) = each((["ab|c", "ac|b"], "((a, c), b)"), (["az|c", "ac|z"], "((a, z), c)"))
  opinions = answers(texts)
  expect "{build_by_agreement(each(opinions, opinions.reversed())).tree}" == expected
}

test "the two ways of dropping differ on what's left of four opinions" {
  opinions = [
    partial("((c, x), b, a)", trust: 5),
    partial("(((a, c), x), b)"),
    answer("ab|c"),
    partial("(c, (b, a))"),
  ]
  by_order = build_dropping_conflicts(opinions, ["x"])
  expect "{by_order.tree}" == "((c, a), b)" and by_order.dropped.count_by_opinion == [0, 0, 1, 1]
  agreed = build_by_agreement(opinions, ["x"])
  expect "{agreed.tree}" == "(c, (b, a))" and agreed.dropped.count_by_opinion == [0, 1, 0, 0]
}

test "trees that are cut down to three items join the crowd of their answers" {
  crowd = [
    partial("(((a, e), c), x)"),
    answer("ae|c"),
    partial("((c, d, x), e)"),
    answer("cd|e"),
    partial("((a, b), (e, x))"),
    answer("ab|e"),
  ]
  agreed = build_by_agreement(answers(["ac|e"]) + copies_of(crowd, 5), ["x"])
  expect "{agreed.tree}" == "(((a, b), e), (c, d))" and agreed.dropped.list() == [cited("ac|e", 0)]
}

test "a flat tree votes on a group without backing it" {
  tree = Tree.parse("(((a, b), c), d)")
  opinions = [partial("(a, b, c, z)"), partial("(c, (b, a))"), answer("ab|c")]
  report = support(tree, opinions)
  expect report.groups.map(group => "{group.items.join("")} {group.backing}/{group.votes}")
    == ["abc 0/0", "ab 2/3"]
  expect report.items.map(entry => "{entry.item} {entry.broken}/{entry.statements}")
    == ["a 0/2", "b 0/2", "c 0/2", "d 0/0"]
  expect [0, 66, 67].map(percent => "{trim(tree, opinions, percent)}")
    == ["((a, b), c, d)", "((a, b), c, d)", "(a, b, c, d)"]
}

test "three small trees conflict, beside an answer and a flat tree that don't" {
  opinions = [
    partial("((a, b), c)"),
    partial("((b, c), d)"),
    answer("ae|b"),
    partial("((c, d), a)"),
    partial("(a, b, c, d, e)"),
  ]
  tangle = tangle_of(opinions)
  expect tangle.items.sorted() == ["a", "b", "c", "d"]
  expect tangle.citations.map(citation => citation.opinion).sorted() == [0, 1, 3]
  compromise = build_dropping_conflicts(opinions)
  expect "{compromise.tree}" == "((((a, e), b), c), d)"
  expect compromise.dropped.list() == [cited("cd|a", 3)]
}

// Trees of three items are put among the others, since they sway what a larger tree loses.
fn mixed_opinions(edit rng: Rng) -> List<Opinion> {
  var names = List.filled_by(4 + rng.below(6), item => "{item}")
  var opinions = random_opinions(names.size, edit rng)
  for _ in 0..rng.below(10) {
    rng.shuffle(edit names)
    small = Opinion.tree(random_tree(names[..3], edit rng), trust: rng.below(2))
    opinions.insert(rng.below(opinions.size + 1), small)
  }

  opinions
}

fn results_of(opinions: [Opinion], leave_out: [Str]) -> Text {
  built = "{build(opinions, leave_out)}" catch tangle { "{tangle}" }
  compromises = [
    build_dropping_conflicts(opinions, leave_out),
    build_by_agreement(opinions, leave_out),
  ]
  "{built} {compromises.map(found => "{found.tree} {found.dropped.list()}")}\n"
}

// To find the study that changed, compare `results` with what the commit before gives.
test "500 mixed studies give the trees, failures and dropped lists that they always have" {
  set_time_limit(120s)
  var rng = random.new(1), results = ""
  for _ in 0..500 {
    leave_out = List.filled_by(rng.below(2), _ => "{rng.below(4)}")
    results.add(results_of(mixed_opinions(edit rng), leave_out))
  }

  expect codec.hex(sha256.sha256(results))
    == "8d5d531ea83f47109b625e34a5bc4824ccb0d78acccee829a9a6ee0824030909"
}
