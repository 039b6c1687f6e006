import /tests/shorthand { answer, partial }

test "a ballot doesn't show who wrote an opinion, or how" {
  expect Ballot.of(partial("(e, (d, a), (c, b))")) == Ballot.of(partial("((a, d), (b, c), e)"))
  expect Ballot.of(partial("(d, c, (b, a))")) == Ballot.of(partial("((a, b), c, d)"))
  expect Ballot.of(partial("(a, (c, b))", author: "Ann")) == Ballot.of(answer("bc|a"))
}

test "ballots are in one order, with the most trusted first and flat trees last" {
  flat = [partial("(a, b, c)", -1), partial("", 2), partial("z")]
  opinions = flat[..] + [partial("((a, b), c)", -1), partial("((c, d), a)", 1)]
  expect ballots_of(opinions, Set()) == ballots_of(opinions.reversed(), Set())
  expect ballots_of(opinions, Set()).map(ballot => ballot.trust) == [1, -1, 2, 0, -1]
  expect problem_of(ballots_of(opinions, Set())).names == ["c", "d", "a", "b", "z"]
}
