import ./dropped { dropped_of }

// The items a, b, c and d are numbered in that order, and "abc1" is opinion 1's statement that a
// and b are closer to each other than to c.
fn passes(tree: Str, report: Str, disputed: Str) -> Bool {
  opinions = [Opinion.tree(Tree.parse("((a, b), (c, d))")), Opinion.answer("a", "c", odd: "d")]
  problem = Problem.of(opinions)
  triples = report.words().map(word => Triple {
    first: word[0] - 'a',
    second: word[1] - 'a',
    odd: word[2] - 'a',
    opinion: word[3] - '0',
  })

  disputed_by_opinion = Map.of_pairs([(Size(0), disputed.bytes.map(letter => Item(letter - 'a')))])
  dropped = dropped_of(triples, problem.names, opinions)
  is_exact(dropped, Tree.parse(tree), opinions, problem, disputed_by_opinion)
}

test "a true report passes" {
  expect passes("((a, b), (c, d))", "acd1", disputed: "")
  expect passes("(((a, b), c), d)", "cda0 dcb0", disputed: each("c", "d", "abcd"))
  expect passes("(a, b, c, d)", "abd0 abc0 cda0 cdb0 acd1", disputed: "ac")
}

test "a report can't leave out a broken statement" {
  expect not passes("((a, b), (c, d))", "", disputed: "")
  expect not passes("(((a, b), c), d)", each("", "cda0", "cdb0"), disputed: each("", "a", "c"))
}

test "a report can't list a statement that holds, wasn't made or is listed already" {
  report = each(
    "abc0 cda0 cdb0",
    "cda0 cdb0 acd1",
    "cda0 cdb0 adb0",
    "cda0 cdb1",
    "cda0 cda0",
    "cda0 cdb0 cda0 cdb0",
  )
  expect not passes("(((a, b), c), d)", report, disputed: each("c", "cc"))
  expect not passes("((a, b), (c, d))", each("adc1", "acd1 acd1", "acd0"), disputed: "")
}
