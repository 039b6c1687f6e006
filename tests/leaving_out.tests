import closeness {
  Compromise, Opinion, Tangle, build, build_by_agreement, build_dropping_conflicts,
}
import ./shorthand { answer, answers, cited, partial, tangle_of }

fn both_compromises(opinions: [Opinion], leave_out: [Str]) -> List<Compromise> {
  [build_dropping_conflicts(opinions, leave_out), build_by_agreement(opinions, leave_out)]
}

// Every way to build gives this tree, and drops nothing.
fn expect_tree(opinions: [Opinion], leave_out: [Str], expected: Str) {
  expect "{build(opinions, leave_out)}" == expected
  for compromise in both_compromises(opinions, leave_out) {
    expect "{compromise.tree}" == expected and compromise.dropped.list().is_empty()
    expect compromise.dropped.count_by_opinion == List.filled(opinions.size, Size(0))
  }
}

fn disputing_x() -> List<Opinion> {
  [partial("((a, b, x), (c, d))"), partial("((a, b), (c, d, x))")]
}

test "leaving out a disputed item ends the conflict" {
  expect_tree(disputing_x(), ["x"], "((a, b), (c, d))")
  expect_tree(disputing_x(), ["x", "z", "x"], "((a, b), (c, d))")
}

test "a failure's items can be left out" {
  opinions = answers(["ab|c", "ac|b", "de|f", "ad|g"])
  stuck = tangle_of(opinions).items
  expect stuck.sorted() == ["a", "b", "c"]
  expect_tree(opinions, stuck, "((d, e), f, g)")
}

test "an empty list leaves nothing out, and nor does a name that's spelled differently" {
  _ = build(disputing_x()) catch Tangle(tangle) {
    expect tangle_of(disputing_x(), []) == tangle
    expect tangle_of(disputing_x(), [each("X", " x", "")]) == tangle
    return
  }

  panic("these opinions should conflict")
}

test "a group that's left with one member is just that member" {
  expect_tree([partial("(((a, x), b), (y, c), d)")], ["x", "y"], "((a, b), c, d)")
}

fn four_people() -> List<Opinion> {
  [
    partial("((a, b), c, x)", author: "Ann"),
    answer("ax|b", author: "Bo"),
    answer("ac|b", author: "Cy"),
    answer("ac|b", author: "Di"),
  ]
}

test "a failure numbers the opinions as they were passed" {
  tangle = tangle_of(four_people(), ["x"])
  expect tangle.items.sorted() == ["a", "b", "c"]
  citations = tangle.citations.sorted_by(citation => citation.opinion)
  expect citations.size == 2 and citations[0] == cited("ab|c", 0, "Ann")
  expect [cited("ac|b", 2, "Cy"), cited("ac|b", 3, "Di")].has(citations[1])
}

test "what's dropped is numbered as the opinions were passed" {
  compromise = build_dropping_conflicts(four_people(), leave_out: ["x"])
  expect "{compromise.tree}" == "((a, b), c)"
  expect compromise.dropped.list() == [cited("ac|b", 2, "Cy"), cited("ac|b", 3, "Di")]
  expect compromise.dropped.count_by_opinion == [0, 0, 1, 1]

  agreed = build_by_agreement(four_people(), leave_out: ["x"])
  expect "{agreed.tree}" == "((a, c), b)"
  expect agreed.dropped.list() == [cited("ab|c", 0, "Ann")]
  expect agreed.dropped.count_by_opinion == [1, 0, 0, 0]
}

test "a trusted answer that's skipped costs nobody a statement" {
  opinions = [partial("((a, b), (c, x))"), answer("ax|b", trust: 9), answer("bc|a", trust: 1)]
  compromise = both_compromises(opinions, ["x"])[each(0, 1)]
  expect "{compromise.tree}" == "(a, (b, c))"
  expect compromise.dropped.list() == [cited("ab|c", 0)]
  expect compromise.dropped.count_by_opinion == [1, 0, 0]
}

test "a skipped answer has no say in the order of the branches" {
  expect_tree([answer("cx|a"), partial("((a, b), c)")], ["x"], "((a, b), c)")
}

test "a flat tree has a say in that order, however little it's trusted" {
  opinions = [answer("wx|a", trust: 9), partial("(z, x, y)", trust: -1), answer("ab|c")]
  expect_tree(opinions, ["x"], "(z, y, (a, b), c, w)")
}

test "items that only skipped answers name come last, in byte order" {
  expect_tree([answer(each("ax|b", "bx|a", "ab|x"))], ["x"], "(a, b)")
  expect_tree([answer("xy|a")], ["x", "y"], "a")
  opinions = [answer("cf|x", trust: 9), partial("((e, d), b)"), answer("cx|a")]
  expect_tree(opinions, ["x"], "((e, d), b, a, c, f)")
}

test "there may be one item left, or none" {
  opinions = [each(partial("((a, b), c)"), answer("ab|c"))]
  expect_tree(opinions, ["b", "c"], "a")
  expect_tree(opinions, ["a", "b", "c"], "")
  expect_tree([], ["a"], "")
}

test "the item with an empty name can be left out" {
  expect_tree([partial("((a, ''), b)")], [""], "(a, b)")
}
