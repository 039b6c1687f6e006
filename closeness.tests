import ./tests/shorthand { answer, answers, copies_of, partial, statement_of, tangle_of }

fn small_tree(text: Str) -> Opinion {
  said = statement_of(text)
  partial("(({said.first}, {said.second}), {said.odd})")
}

test "answers build a tree" {
  expect "{build([answer("ab|c"), answer("cd|a"), answer("ad|e")])}" == "(((a, b), (c, d)), e)"
}

test "partial trees join where they share items" {
  tree = build([
    partial("((cat, dog), eel)"),
    partial("((cat, lion), dog)"),
    partial("((eel, cod), dog)"),
  ])
  expect "{tree}" == "(((cat, lion), dog), (eel, cod))"
}

test "items that nothing ties stay at the top, in the order that they were mentioned" {
  expect "{build([partial("z"), answer("ab|c"), partial("(y, a, x)")])}" == "(z, (a, b), c, y, x)"
}

test "another opinion may divide a group of three" {
  expect "{build([partial("((a, b, c), d)"), answer("bc|a")])}" == "((a, (b, c)), d)"
}

test "there may be too few items for any statement" {
  expect build([]).items.is_empty()
  text = each("", "a", "(a, b)")
  expect "{build([partial(text), partial(text)])}" == text
}

test "a group is kept apart from every outsider, and not just the nearest" {
  tangle = tangle_of([partial("((a, b), c, d, e)"), answer("ae|b")])
  expect tangle.citations.map(citation => citation.statement)
    == [Statement("a", "e", "b"), Statement("a", "b", "e")]
}

test "a conflict can take more than two statements" {
  opinions = [answer("ab|c"), answer("bc|d"), answer("cd|a")]
  expect tangle_of(opinions).items.sorted() == ["a", "b", "c", "d"]
  expect build(opinions[1..]).items.size == 4
}

test "a tangle leaves out bystanders, and names the authors" {
  ann = Opinion.tree(Tree.parse("((a, b, c, d, e), (f, g, h, i))"), "Ann")
  bo = Opinion.answer("a", "f", odd: "d", author: "Bo")
  expect "{tangle_of([ann, answer("xy|z"), bo])}" == """
    no tree can divide a, f, d:
    - Bo: a and f are closer to each other than to d
    - Ann: a and d are closer to each other than to f
    """
}

fn cited_opinions(tangle: Tangle) -> List<Size> {
  tangle.citations.map(citation => citation.opinion).sorted()
}

test "a failure doesn't blame an opinion that only brings in a new item" {
  names = ["a"] + List.filled_by(1000, at => "x{at + 1}")
  newcomers = List.filled_by(1000, at => Opinion.answer(names[at], names[at + 1], odd: "b"))
  studies = [
    answers(["ab|c", "ac|b", "ad|b"]),
    ["((a, b), c)", "((a, c), b)", "((a, d), b)"].map(text => partial(text)),
    [answer("ab|c"), answer("ac|b")] + newcomers,
  ]
  tangle = tangle_of(studies[each(0..3)])
  expect tangle.items.sorted() == ["a", "b", "c"] and cited_opinions(tangle) == [0, 1]
}

test "a failure cites just one of two conflicts" {
  opinions = answers(["ab|c", "ac|b", "de|f", "df|e", "ad|b", "bg|e"])
  expect cited_opinions(tangle_of(opinions)) is [0, 1] | [2, 3]
}

test "the less trusted answer is dropped, wherever it comes" {
  weak = answer("ab|c", Int.min_value())
  strong = answer("bc|a", Int.max_value())
  weak_at = each(0, 1)
  compromise = build_dropping_conflicts(if weak_at == 0 { [weak, strong] } else { [strong, weak] })
  lost = Citation { statement: Statement("a", "b", "c"), opinion: weak_at, author: "" }
  expect compromise.tree.satisfies(Statement("b", "c", "a"))
  expect compromise.dropped.list() == [lost] and compromise.dropped.count() == 1
  expect compromise.dropped.get(0) == lost and compromise.dropped.get(1) is none
}

test "with equal trust the earlier opinion wins, however many disagree" {
  compromise = build_dropping_conflicts([answer("ab|c"), answer("bc|a"), answer("bc|a")])
  expect compromise.dropped.count_by_opinion == [0, 1, 1]
}

test "a statement isn't dropped for conflicting with one that's dropped itself" {
  opinions = [answer("bc|a", 4), answer("ab|c", 3), answer("bc|d", 2), answer("cd|a", 1)]
  expect tangle_of(opinions[1..]).citations.size == 3
  expect build_dropping_conflicts(opinions).dropped.count_by_opinion == [0, 1, 0, 0]
}

test "a tree that loses one statement still outranks weaker answers with its others" {
  opinions = [answer("bc|a", 3), partial("(((a, b), c), d)", 2), answer("ad|b", 1)]
  compromise = build_dropping_conflicts(opinions)
  expect "{compromise.tree}" == "(((b, c), a), d)"
  expect compromise.dropped.count_by_opinion == [0, 1, 1]
}

fn trusted_losses(opinions: [Opinion]) -> Set<Statement> {
  dropped = build_dropping_conflicts(opinions).dropped.list()
  Set.of(dropped.filter(lost => opinions[lost.opinion].trust > 0).map(lost => lost.statement))
}

test "a weaker answer that comes first doesn't choose what a tree loses" {
  trusted = [answer("bd|c", 2), answer("bd|a", 2), partial("((c, b), (d, a))", 1)]
  expect trusted_losses([answer("ab|c")] + trusted) == trusted_losses(trusted)
}

test "a weaker answer that comes last doesn't choose what a tree loses" {
  said = answers(["be|d", "ce|d", "ab|d", "cf|a", "bf|e"], 2)
  trusted = said + [partial("((f, a), (b, e))", 1)]
  expect trusted_losses(trusted + [answer("de|b")]) == trusted_losses(trusted)
}

test "an item that nobody has placed doesn't choose what a tree loses" {
  said = answers(["ad|b", "de|b", "be|a", "be|a", "ac|e", "ac|b", "ac|b"], 2)
  trusted = said + [partial("((e, (d, a)), (c, b))", 1)]
  expect trusted_losses(trusted + [partial("z")]) == trusted_losses(trusted + [partial("")])
}

// The rules allow either tree, but people keep their results, so the choice mustn't drift.
test "a tree loses other statements to small trees than to the same answers" {
  (said, larger) = (["ac|b", "ba|c"], partial("((b, c), (d, a))"))
  as_answers = answers(said) + [larger]
  as_trees = said.map(text => small_tree(text)) + [larger]
  expect "{build_dropping_conflicts(as_answers).tree}" == "(((a, c), b), d)"
  expect "{build_dropping_conflicts(as_trees).tree}" == "(((a, d), c), b)"
}

expect build_dropping_conflicts([]).tree.items.is_empty()

fn lost_statements(compromise: Compromise) -> List<Statement> {
  compromise.dropped.list().map(citation => citation.statement)
}

test "by agreement, two answers beat an earlier one" {
  opinions = [answer("ac|b"), answer("ab|c"), answer("ab|c")]
  agreed = build_by_agreement(opinions)
  expect "{agreed.tree}" == "((a, b), c)" and agreed.dropped.count_by_opinion == [1, 0, 0]
  by_order = build_dropping_conflicts(opinions)
  expect "{by_order.tree}" == "((a, c), b)" and by_order.dropped.count_by_opinion == [0, 1, 1]
}

test "agreement settles a tie in the same way in either order" {
  lost = lost_statements(build_by_agreement([answer("ac|b"), answer("ab|c")]))
  expect lost.size == 1
    and lost == lost_statements(build_by_agreement([answer("ab|c"), answer("ac|b")]))
}

test "agreement puts trust before numbers" {
  weak = answers(["ac|b", "ac|b", "ac|b", "ad|b", "bd|a", "bd|a"])
  agreed = build_by_agreement(weak + [answer("ab|c", 1)])
  expect "{agreed.tree}" == "((a, (b, d)), c)"
  expect agreed.dropped.list().map(citation => citation.opinion) == [0, 1, 2, 3]
}

const crowd_says: List<Text> = ["ae|c", "cd|e", "ab|e"]

test "a crowd that agrees beats a few dissenters" {
  (crowd_size, dissent_size) = each((1000, 1), (10, 2))
  as_trees = each(false, true)
  said = (crowd_says + ["ac|e"]).map(text => if as_trees { small_tree(text) } else { answer(text) })

  (crowd, dissenters) = (copies_of(said[..3], crowd_size), copies_of(said[3..], dissent_size))
  agreed = build_by_agreement(crowd + dissenters)
  expect "{agreed.tree}" == "(((a, b), e), (c, d))"
  expect agreed.dropped.list().map(citation => citation.opinion)
    == List.filled_by(dissenters.size, at => Size(crowd.size + at))
}

test "a more trusted dissenter still beats a crowd" {
  crowd = copies_of(answers(crowd_says), 1000)
  agreed = build_by_agreement(crowd + [answer("ac|e", 1)])
  expect agreed.tree.satisfies(Statement("a", "c", "e"))
  expect lost_statements(agreed) == List.filled(1000, Statement("a", "e", "c"))
}

test "trees and answers outvote a tree, in all 120 orders" {
  trees = ["((a, c), (b, d))", "((a, b), (c, d))", "((a, b), c, d)"].map(text => partial(text))
  given = trees + [answer("cd|a"), answer("ab|d")]
  expected = Tree.parse("((a, b), (c, d))")
  expect build_by_agreement(given).tree == expected

  var opinions = List<Opinion>()
  for opinion in given { opinions.insert(each(0..opinions.size + 1), opinion) }
  agreed = build_by_agreement(opinions)
  expect agreed.tree.honors(expected) and expected.honors(agreed.tree)
  expect Set.of(lost_statements(agreed)) == Set.of(Tree.parse("((a, c), (b, d))").statements())
  for at, count in agreed.dropped.count_by_opinion {
    expect count == if opinions[at] == given[0] { 4 } else { 0 }
  }
}

test "agreement may have too few items for any statement" {
  expect build_by_agreement([]).tree.items.is_empty()
  text = each("", "a", "(b, a)")
  expect "{build_by_agreement([partial(text), partial(text)]).tree}" == text
}

test "opinions without statements only add their items to an agreement" {
  trust = each(-1, 0, 1)
  silent = [partial("", trust), partial("z", trust), partial("(y, b, x)", trust)]
  agreed = build_by_agreement(silent + [answer("ac|b"), answer("ab|c"), answer("ab|c")])
  expect "{agreed.tree}" == "(z, y, (b, a), x, c)"
}

const judged_tree = "(((a, b), c), (d, e), (f, g))"

fn judges() -> List<Opinion> {
  [partial("((a, b, c), (d, e))"), partial("(((a, b), c), d)"), answer("ad|e", 5), answer("ab|z")]
}

test "support gives each group's votes, and each item's broken statements" {
  tree = Tree.parse(judged_tree)
  report = support(tree, judges())
  expect report.groups.map(group => "{group.items.join("")} {group.backing}/{group.votes}")
    == ["abc 6/6", "ab 1/2", "de 3/4", "fg 0/0"]
  expect report.items.map(entry => "{entry.item} {entry.broken}/{entry.statements}")
    == ["a 1/9", "b 0/8", "c 0/8", "d 1/10", "e 1/7", "f 0/0", "g 0/0"]
}

test "a tree may have no groups to report" {
  tree = Tree.parse(each("", "a", "(a, b)"))
  report = support(tree, judges())
  expect report.groups.is_empty()
  expect report.items == tree.items.map(item => ItemSupport { item, broken: 0, statements: 0 })
}

test "trimming keeps the groups with strictly more backing than the share" {
  (percents, expected) = each(
    ([0, 49], "(((a, b), c), (d, e), f, g)"),
    ([50, 74], "((a, b, c), (d, e), f, g)"),
    ([75, 99], "((a, b, c), d, e, f, g)"),
    ([100, 100], "(a, b, c, d, e, f, g)"),
  )
  for percent in percents {
    expect "{trim(Tree.parse(judged_tree), judges(), percent)}" == expected
  }
}

test "a percentage outside 0 to 100 is refused" {
  percent = each(-1, 101, Int.min_value(), Int.max_value())
  _ = trim(Tree.parse(each(judged_tree, "", "a")), judges(), percent) catch refusal {
    expect "{refusal}" == "{percent} isn't a percentage from 0 to 100"
    return
  }

  panic("it should have been refused")
}

test "a tree without groups trims to itself" {
  tree = Tree.parse(each("", "a", "(a, b)"))
  expect trim(tree, judges(), each(0, 100)) == tree and trim(tree, [], 50) == tree
}
