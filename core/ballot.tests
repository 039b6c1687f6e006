import ./agreement { ranked_for_agreement }
import /tests/shorthand { answer, partial }

test "a ballot doesn't show who wrote an opinion, or how" {
  expect Ballot.of(partial("(e, (d, a), (c, b))")) == Ballot.of(partial("((a, d), (b, c), e)"))
  expect Ballot.of(partial("(d, c, (b, a))")) == Ballot.of(partial("((a, b), c, d)"))
  expect Ballot.of(partial("(a, (c, b))", author: "Ann")) == Ballot.of(answer("bc|a"))
}

test "ballots are in one order, and the search meets the most trusted first and no flat tree" {
  flat = [partial("(a, b, c)", -1), partial("", 2), partial("z")]
  opinions = flat[..] + [partial("((a, b), c)", -1), partial("((c, d), a)", 1)]
  ballots = ballots_of(opinions, Set())
  expect ballots == ballots_of(opinions.reversed(), Set())
  expect ballots.map(ballot => ballot.trust) == [2, 1, 0, -1, -1]

  problem = ranked_for_agreement(problem_of(ballots), at => ballots[at].trust)
  expect problem.constraints.map(constraint => ballots[constraint.opinion()].trust) == [1, -1]
  expect problem.names == ["c", "d", "a", "b", "z"]
}
